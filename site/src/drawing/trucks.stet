// Pictures of loaded trucks, with the trailers' sides left off.
import ../rules/limits { deck_height }
import ../rules/shipment { Shipment, trailer_floor }
import ./camera { Camera, Solid, framing }
import ./freight { DistantPallet, FullPallet, PalletOriginals }
import ./ordering { back_to_front }
import ./pallets { over, standing_on }
import ./shapes { Arriving, Cuboid, Outline }

const floor_level = -F64(deck_height)
const road_level = floor_level - 1250.0
const bed = Solid { ..over(trailer_floor, 220), z: floor_level - 220.0 }

const cab = Solid {
  x: bed.right() + 450.0,
  z: road_level + 450.0,
  length: 2300.0,
  width: bed.width,
  height: 2900.0,
}

pub const whole_truck = Solid {
  z: road_level,
  length: cab.right(),
  width: bed.width,
  height: 3900.0,
}

const axles = [1500, 2800, 4100, 11_700, 15_000]

pub fn truck_camera() -> Camera { framing(whole_truck, 27.0, 34.0) }

pub view TruckScene(camera: Camera, shipment: Shipment) {
  full_load = List.filled(shipment.pallets_per_truck.count, shipment.cases_per_pallet())

  <g class="truck">
    <PalletOriginals camera={camera} shipment={shipment}/>
    <Truck camera={camera} shipment={shipment} load={full_load} is_close_up={true}/>
  </g>
}

// `load` has the number of cases on each pallet.
pub view Truck(
  camera: Camera,
  shipment: Shipment,
  load: List<Int>,
  is_close_up: Bool = false,
  is_extra: Bool = false,
) {
  live places = back_to_front(shipment.trailer.spots().sorted_by(spot => spot.x))

  // Empty places are at the tail. The last pallet may be a short one, so it stands at the near
  // corner, where nothing hides it.
  empty = @places.size - load.size

  <Chassis camera={camera} is_extra={is_extra}/>
  for i, place in @places key i {
    if i < empty {
      <Outline camera={camera} solid={Solid { ..standing_on(place, 0), z: floor_level }}/>
    } else if is_close_up {
      <Arriving index={i - empty} count={load.size}>
        <FullPallet camera={camera} shipment={shipment} place={place}/>
      </Arriving>
    } else {
      <DistantPallet camera={camera} shipment={shipment} place={place} cases={load[i - empty]}/>
    }
  }
  <Cab camera={camera} is_extra={is_extra}/>
}

view Chassis(camera: Camera, is_extra: Bool) {
  frame = Solid {
    x: 600.0,
    y: 300.0,
    z: road_level + 500.0,
    length: cab.x,
    width: bed.width - 450.0,
    height: 450.0,
  }

  <rect
    class="shadow"
    transform={camera.onto(Solid { ..whole_truck, height: 0.0 }, :top)}
    width={whole_truck.length + 300.0}
    height={whole_truck.width + 250.0}
    rx="400"
  />
  <Cuboid camera={camera} solid={frame} paint={:dark}/>
  <Cuboid camera={camera} solid={bed} paint={if is_extra { :alarm } else { :steel }}/>
}

// The wheels of the whole near side are drawn here, since they go over the cab.
view Cab(camera: Camera, is_extra: Bool) {
  <Cuboid camera={camera} solid={cab} paint={if is_extra { :alarm } else { :cab }}/>
  <g transform={camera.onto(cab, :side)}>
    <rect class="glass" x="150" y="420" width="2150" height="950" rx="120"/>
    <rect class="grille" x="600" y="1750" width="1250" height="750" rx="80"/>
    <path class="lamps" d="M150 2250h320v250h-320ZM1980 2250h320v250h-320Z"/>
  </g>
  <g transform={camera.onto(cab, :front)}>
    <rect class="glass" x="1050" y="420" width="1100" height="950" rx="120"/>
    for axle in axles {
      <circle class="wheel" cx={F64(axle) - cab.x} cy={cab.top() - road_level - 510.0} r="380"/>
    }
  </g>
}
