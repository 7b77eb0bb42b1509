// Pallets as they look on a truck, which is too far off to draw each case.
import ../rules/layout { Spot }
import ../rules/limits { deck_height }
import ../rules/shipment { Shipment }
import ./camera { Camera, Point, Solid }
import ./ordering { back_to_front }
import ./pallets { standing_on }
import ./shapes { Cuboid, Paint }

// Pallets are drawn a little narrow, so that neighbors can be told apart and counted.
const shrinkage = 0.88

// Each column of cases is one shape, so the gaps in the pattern show.
pub view FullPallet(camera: Camera, shipment: Shipment, place: Spot) {
  live spots = back_to_front(shipment.layer.spots_turned_if(place.is_turned))

  local = camera.relative_to(Point { x: F64(place.x), y: F64(place.y) })

  <g class="load">
    <Base camera={local} place={place}/>
    for i, spot in @spots key i {
      <Column
        camera={local}
        spot={spot}
        layers={shipment.layers.count}
        layer_height={shipment.case.height}
        paint={if spot.is_turned { :turned } else { :kraft }}
      />
    }
  </g>
}

// The whole load is one shape, as tall as its cases make it.
pub view DistantPallet(camera: Camera, shipment: Shipment, place: Spot, cases: Int) {
  local = camera.relative_to(Point { x: F64(place.x), y: F64(place.y) })

  <g class="load">
    <Base camera={local} place={place}/>
    <Column
      camera={local}
      spot={Spot { ..place, x: 0, y: 0 }}
      layers={cases.ceil_div(shipment.layer.count())}
      layer_height={shipment.case.height}
      paint={:kraft}
    />
  </g>
}

view Base(camera: Camera, place: Spot) {
  solid = shrunk(standing_on(Spot { ..place, x: 0, y: 0 }, deck_height))

  <Cuboid camera={camera} solid={Solid { ..solid, z: -solid.height }} paint={:wood}/>
}

view Column(camera: Camera, spot: Spot, layers: Int, layer_height: Int, paint: Paint) {
  live solid = shrunk(standing_on(spot, layers * layer_height))
  live seams = List.filled_by(layers, i => "M0 {(i + 1) * layer_height}H{@solid.length}").join("")

  <Cuboid camera={camera} solid={@solid} paint={paint}/>
  <path transform={camera.onto(@solid, :front)} d={@seams} stroke="#0005" stroke-width="14"/>
}

fn shrunk(solid: Solid) -> Solid {
  Solid {
    ..solid,
    x: solid.x * shrinkage,
    y: solid.y * shrinkage,
    length: solid.length * shrinkage,
    width: solid.width * shrinkage,
  }
}
