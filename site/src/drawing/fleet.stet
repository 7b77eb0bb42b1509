// The picture of all the trucks that an order needs.
import ../rules/shipment { Shipment }
import ./camera { Camera, Point, Solid, framing }
import ./shapes { Arriving, Label }
import ./stamps { Copy, Ink, Original, Print, Stamp }
import ./trucks { Truck, whole_truck }

const room_for_labels = 1500.0

// How the trucks before the last are put in the picture.
type Method = drawn | copied | stamped

// Our box only needs more than 17 trucks under a low weight limit.
table method_for(is_ours: Bool, fleet: Int) -> Method {
  true  | 0..=17 => :drawn
  false | 0..=5  => :drawn
  false | 6..=12 => :copied
  _     | _      => :stamped
}

// A truck's shadow reaches a little past it.
const bounds = Solid {
  ..whole_truck,
  length: whole_truck.length + 300.0,
  width: whole_truck.width + 250.0,
  height: whole_truck.height + 100.0,
}

fn ink_of(is_extra: Bool) -> Ink {
  if is_extra { :extra_truck } else { :truck }
}

// Trucks park side by side, and a large fleet takes several ranks.
fn parking_place(index: Int, fleet: Int) -> Point {
  abreast = trucks_abreast(fleet)
  Point { x: F64(index / abreast) * 20_000.0, y: F64(index % abreast) * 6400.0 }
}

fn trucks_abreast(fleet: Int) -> Int { fleet.ceil_div(ranks(fleet)) }

table ranks(fleet: Int) -> Int {
  0..=7    => 1
  8..=18   => 2
  19..=40  => 3
  41..=70  => 4
  71..=110 => 5
  else     => 6
}

pub fn fleet_camera(fleet: Int) -> Camera {
  length = whole_truck.length + parking_place(fleet - 1, fleet).x
  width = whole_truck.width + parking_place(trucks_abreast(fleet) - 1, fleet).y
  framing(Solid { ..whole_truck, length: length + room_for_labels, width }, 48.0, 33.0)
}

// Trucks beyond the `usual` number are painted red.
pub view FleetScene(camera: Camera, zoom: F64, shipment: Shipment, usual: Int) {
  live loads = shipment.loads()

  method = method_for(shipment.resize.product == :ours, @loads.size)

  <g class="fleet">
    if method != :drawn {
      for is_extra in [false, true] if not is_extra or usual + 1 < @loads.size {
        if method == :stamped {
          <Stamp ink={ink_of(is_extra)} camera={camera} bounds={bounds}>
            <Truck camera={camera} shipment={shipment} load={@loads[0]} is_extra={is_extra}/>
          </Stamp>
        } else {
          <Original ink={ink_of(is_extra)} camera={camera} zoom={zoom}>
            <Truck camera={camera} shipment={shipment} load={@loads[0]} is_extra={is_extra}/>
          </Original>
        }
      }
    }
    for i, load in @loads key i {
      parked = camera.relative_to(parking_place(i, @loads.size))
      <Arriving index={i} count={@loads.size}>
        <g class="truck" class.extra={i >= usual}>
          if method == :drawn or i + 1 == @loads.size {
            <Truck camera={parked} shipment={shipment} load={load} is_extra={i >= usual}/>
          } else if method == :stamped {
            <Print ink={ink_of(i >= usual)} camera={parked} bounds={bounds}/>
          } else {
            <Copy ink={ink_of(i >= usual)} camera={parked}/>
          }
        </g>
        if @loads.size == trucks_abreast(@loads.size) {
          <Label
            camera={parked}
            at={Point { x: whole_truck.right(), y: whole_truck.front(), z: whole_truck.z }}
            placement={:below}
            text={load.size.with_noun("pallet", "pallets")}
          />
        }
      </Arriving>
    }
  </g>
}
