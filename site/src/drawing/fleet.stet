// The picture of all the trucks that an order needs.
import ../rules/shipment { Shipment }
import ./camera { Camera, Point, Solid, framing }
import ./methods { method_for }
import ./repeats { Ink, Original, Repeat }
import ./shapes { Arriving, Label }
import ./trucks { Truck, whole_truck }

const room_for_labels = 1500.0

// A truck's shadow reaches a little past it.
const bounds = Solid {
  ..whole_truck,
  length: whole_truck.length + 300.0,
  width: whole_truck.width + 250.0,
  height: whole_truck.height + 100.0,
}

fn ink_of(is_extra: Bool) -> Ink {
  if is_extra { :extra_truck } else { :truck }
}

// Trucks park side by side, and a large fleet takes several ranks.
fn parking_place(index: Int, fleet: Int) -> Point {
  abreast = trucks_abreast(fleet)
  Point { x: F64(index / abreast) * 20_000.0, y: F64(index % abreast) * 6400.0 }
}

fn trucks_abreast(fleet: Int) -> Int { fleet.ceil_div(ranks(fleet)) }

table ranks(fleet: Int) -> Int {
  0..=7    => 1
  8..=18   => 2
  19..=40  => 3
  41..=70  => 4
  71..=110 => 5
  else     => 6
}

pub fn fleet_camera(fleet: Int) -> Camera {
  length = whole_truck.length + parking_place(fleet - 1, fleet).x
  width = whole_truck.width + parking_place(trucks_abreast(fleet) - 1, fleet).y
  framing(Solid { ..whole_truck, length: length + room_for_labels, width }, 48.0, 33.0)
}

// Trucks beyond the `usual` number are painted red. The last has a load of its own, so it's always
// drawn.
pub view FleetScene(camera: Camera, zoom: F64, shipment: Shipment, usual: Int) {
  live loads = shipment.loads()

  method = method_for(:truck, shipment)

  <g class="fleet">
    for is_extra in [false, true] if not is_extra or usual + 1 < @loads.size {
      <Original method={method} ink={ink_of(is_extra)} camera={camera} bounds={bounds} zoom={zoom}>
        <Truck camera={camera} shipment={shipment} load={@loads[0]} is_extra={is_extra}/>
      </Original>
    }
    for i, load in @loads key i {
      parked = camera.relative_to(parking_place(i, @loads.size))
      <Arriving index={i} count={@loads.size}>
        <g class="truck" class.extra={i >= usual}>
          <Repeat
            method={if i + 1 == @loads.size { :drawn } else { method }}
            ink={ink_of(i >= usual)}
            camera={parked}
            bounds={bounds}
          >
            <Truck camera={parked} shipment={shipment} load={load} is_extra={i >= usual}/>
          </Repeat>
        </g>
        if @loads.size == trucks_abreast(@loads.size) {
          <Label
            camera={parked}
            at={Point { x: whole_truck.right(), y: whole_truck.front(), z: whole_truck.z }}
            placement={:below}
            text={load.size.with_noun("pallet", "pallets")}
          />
        }
      </Arriving>
    }
  </g>
}
