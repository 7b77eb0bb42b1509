// Chooses how a layer, a pallet or a truck that repeats is put in a picture.
//
// Drawing each one is the sharpest way, but every shape is then built again at each step of a drag,
// and a client's box can make thousands. A copy is as sharp, and its shapes are only built once,
// but they're still painted each time, so it's only quick for a few. A stamp is painted once too,
// which suits any number, but is a little blurred. repeats.stet carries the choice out.
import ../rules/shipment { Shipment }

pub type Method = drawn | copied | stamped

// What repeats: a layer in a stack, a pallet on a truck, or a truck in a fleet.
pub type Piece = layer | pallet | truck

pub fn method_for(piece: Piece, shipment: Shipment) -> Method {
  by_crowd(piece, shipment.resize.product == :ours, crowd(piece, shipment))
}

// What there would be to draw: the stack's cases, the truck's columns of cases, or the trucks.
fn crowd(piece: Piece, shipment: Shipment) -> Int {
  match piece {
    :layer => shipment.cases_per_pallet()
    :pallet => shipment.pallets_per_truck.count * shipment.cases_per_layer.count
    :truck => shipment.trucks()
  }
}

// Our box gives up some speed to stay sharp, since it's the story's own example and its crowds have
// a known end. So it's drawn where a client's with the same figures isn't. Its truck has 260
// columns today, and 520 at most. Its fleet only passes 17 under a weight limit below 1,000 kg, and
// then gets too slow to drag. Its stack needs no exception, since that has 135 cases at most.
table by_crowd(piece: Piece, is_ours: Bool, crowd: Int) -> Method {
  :layer  | _     | 0..=150 => :drawn
  :pallet | true  | _       => :drawn
  :pallet | false | 0..=160 => :drawn
  :truck  | true  | 0..=17  => :drawn
  :truck  | false | 0..=5   => :drawn
  :truck  | false | 6..=12  => :copied
  _       | _     | _       => :stamped
}
