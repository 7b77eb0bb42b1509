// The picture of all the trucks that an order needs.
import ../rules/shipment { Shipment }
import ./camera { Camera, Point, Solid, framing }
import ./shapes { Arriving, Label }
import ./trucks { Truck, whole_truck }

const room_for_labels = 1500.0

// Trucks park side by side, and a large fleet takes several ranks.
fn parking_place(index: Int, fleet: Int) -> Point {
  abreast = trucks_abreast(fleet)
  Point { x: F64(index / abreast) * 20_000.0, y: F64(index % abreast) * 6400.0 }
}

fn trucks_abreast(fleet: Int) -> Int {
  fleet.ceil_div(if fleet <= 7 { 1 } else if fleet <= 18 { 2 } else { 3 })
}

pub fn fleet_camera(fleet: Int) -> Camera {
  length = whole_truck.length + parking_place(fleet - 1, fleet).x
  width = whole_truck.width + parking_place(trucks_abreast(fleet) - 1, fleet).y
  framing(Solid { ..whole_truck, length: length + room_for_labels, width }, 48.0, 33.0)
}

// Trucks beyond the `usual` number are painted red.
pub view FleetScene(camera: Camera, shipment: Shipment, usual: Int) {
  live loads = shipment.loads()

  <g class="fleet">
    for i, load in @loads key i {
      parked = camera.relative_to(parking_place(i, @loads.size))
      <Arriving index={i} count={@loads.size}>
        <Truck camera={parked} shipment={shipment} load={load} is_extra={i >= usual}/>
        if @loads.size == trucks_abreast(@loads.size) {
          <Label
            camera={parked}
            at={Point { x: whole_truck.right(), y: whole_truck.front(), z: whole_truck.z }}
            placement={:below}
            text={load.size.with_noun("pallet", "pallets")}
          />
        }
      </Arriving>
    }
  </g>
}
