// Pallets as they look on a truck, which is too far off to draw each case.
import ../rules/layout { Footprint, Spot }
import ../rules/limits { deck_height }
import ../rules/shipment { Shipment }
import ./camera { Camera, Point, Solid }
import ./methods { method_for }
import ./ordering { back_to_front }
import ./pallets { over, standing_on }
import ./repeats { Ink, Original, Repeat }
import ./shapes { Cuboid, Paint }

// Pallets are drawn a little narrow, so that neighbors can be told apart and counted.
const shrinkage = 0.88

fn ink_of(is_turned: Bool) -> Ink {
  if is_turned { :turned_pallet } else { :straight_pallet }
}

fn bounds_of(shipment: Shipment, is_turned: Bool) -> Solid {
  Solid {
    ..over(shipment.layer.floor.turned_if(is_turned), shipment.pallet_height()),
    z: -F64(deck_height),
  }
}

// A scene of full pallets has to draw these too.
pub view PalletOriginals(camera: Camera, shipment: Shipment) {
  for is_turned in [false, true]
      if shipment.trailer.blocks.any(block => block.is_turned == is_turned) {
    <Original
      method={method_for(:pallet, shipment)}
      ink={ink_of(is_turned)}
      camera={camera}
      bounds={bounds_of(shipment, is_turned)}
    >
      <Columns camera={camera} shipment={shipment} is_turned={is_turned}/>
    </Original>
  }
}

pub view FullPallet(camera: Camera, shipment: Shipment, place: Spot) {
  local = camera.relative_to(Point { x: F64(place.x), y: F64(place.y) })

  <g class="load">
    <Repeat
      method={method_for(:pallet, shipment)}
      ink={ink_of(place.is_turned)}
      camera={local}
      bounds={bounds_of(shipment, place.is_turned)}
    >
      <Columns camera={local} shipment={shipment} is_turned={place.is_turned}/>
    </Repeat>
  </g>
}

// Each column of cases is one shape, so the gaps in the pattern show.
view Columns(camera: Camera, shipment: Shipment, is_turned: Bool) {
  live spots = back_to_front(shipment.case_spots(is_turned: is_turned))

  <Base camera={camera} deck={shipment.layer.floor.turned_if(is_turned)}/>
  for i, spot in @spots key i {
    <Column
      camera={camera}
      spot={spot}
      layers={shipment.layers.count}
      layer_height={shipment.case.height}
      paint={if spot.is_turned { :turned } else { :kraft }}
    />
  }
}

// The whole load is one shape, as tall as its cases make it.
pub view DistantPallet(camera: Camera, shipment: Shipment, place: Spot, cases: Int) {
  local = camera.relative_to(Point { x: F64(place.x), y: F64(place.y) })

  <g class="load">
    <Base camera={local} deck={place.size}/>
    <Column
      camera={local}
      spot={Spot { ..place, x: 0, y: 0 }}
      layers={cases.ceil_div(shipment.cases_per_layer.count)}
      layer_height={shipment.case.height}
      paint={:kraft}
    />
  </g>
}

view Base(camera: Camera, deck: Footprint) {
  solid = shrunk(over(deck, deck_height))

  <Cuboid camera={camera} solid={Solid { ..solid, z: -solid.height }} paint={:wood}/>
}

view Column(camera: Camera, spot: Spot, layers: Int, layer_height: Int, paint: Paint) {
  live solid = shrunk(standing_on(spot, layers * layer_height))
  live seams = List.filled_by(layers, i => "M0 {(i + 1) * layer_height}H{@solid.length}").join("")

  <Cuboid camera={camera} solid={@solid} paint={paint}/>
  <path transform={camera.onto(@solid, :front)} d={@seams} stroke="#0005" stroke-width="14"/>
}

fn shrunk(solid: Solid) -> Solid {
  Solid {
    ..solid,
    x: solid.x * shrinkage,
    y: solid.y * shrinkage,
    length: solid.length * shrinkage,
    width: solid.width * shrinkage,
  }
}
