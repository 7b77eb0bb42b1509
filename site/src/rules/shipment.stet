// Follows one carton through its case, its pallet and its truck, to the trucks that an order needs.
must not panic

import ./carton { Resize }
import ./cases { Case, Cereal, Pack }
import ./layout { Footprint, Layout, Length }
import ./limits { Capacity, HeightLimit, deck_grams, deck_height }
import ./patterns { Pattern }

pub table Pallet | label: Str   | length: Length | width: Length {
  industrial     | "Industrial" | 1200           | 1000
  euro           | "Euro"       | 1200           | 800
  american       | "48 × 40 in" | 1219           | 1016
}

pub fn Pallet.deck(self) -> Footprint { Footprint { length: @length, width: @width } }

// The usable floor of a semi-trailer.
pub const trailer_floor = Footprint { length: 13_500, width: 2450 }

pub const dollars_per_trip = 1400
const orders_per_year = 52

// A week's order, in cartons.
pub type Order = Int where 10_000 <= it <= 150_000

// Everything that the reader can choose, apart from the carton's size.
pub data Terms {
  pack: Pack = :twelve,
  cereal: Cereal = :flakes,
  pallet: Pallet = :industrial,
  height_limit: HeightLimit = 2200,
  order: Order = 80_000,
}

// Only `plan` makes one.
pub type Shipment {
  pub readonly resize: Resize,
  pub readonly terms: Terms,
  pub readonly case: Case,
  pub readonly pattern: Pattern,
  pub readonly layer: Layout,
  pub readonly layers: Capacity,
  pub readonly trailer: Layout,
  pub readonly pallets_per_truck: Capacity,
}
  // Every level holds something, so nothing divides by zero.
  claim @layer.count() >= 1 and @layers.count >= 1 and @pallets_per_truck.count >= 1

  // No pallet is too heavy.
  claim deck_grams + @layers.count * @layer.count() * @case.grams <= limits.max_pallet_grams

  // A truck takes as many full pallets as it can, without being overfull or overweight.
  claim @pallets_per_truck.count <= @trailer.count()
  claim @pallets_per_truck.count * (deck_grams + @layers.count * @layer.count() * @case.grams)
    <= limits.max_truck_grams
  claim @pallets_per_truck.count == @trailer.count()
    or (@pallets_per_truck.count + 1) * (deck_grams + @layers.count * @layer.count() * @case.grams)
      > limits.max_truck_grams

pub fn plan(resize: Resize, terms: Terms) -> Shipment {
  // Every carton on offer can be shipped, under any terms.
  claim never panics
  claim terminates

  claim result.resize == resize and result.terms == terms

  // The layer is made of this carton's cases, and lies on the pallet that was chosen.
  claim result.case == cases.case_for(resize, terms.pack, terms.cereal)
  claim result.layer.piece == Footprint { length: result.case.length, width: result.case.width }
  claim result.layer.floor == terms.pallet.deck()
  spec chosen = patterns.choose(result.layer.floor, result.layer.piece)
  claim result.layer == chosen.layout and result.pattern == chosen.pattern
  claim result.trailer.piece == terms.pallet.deck() and result.trailer.floor == trailer_floor
  claim result.trailer == patterns.choose(trailer_floor, terms.pallet.deck()).layout

  // No pallet is too tall.
  claim result.pallet_height() <= terms.height_limit

  // The limits that the page names are just those that one more layer or pallet would break.
  spec taller = result.pallet_height() + result.case.height
  spec heavier = result.pallet_grams() + result.layer.count() * result.case.grams
  spec truck = result.pallets_per_truck
  claim result.layers.limits.has(:height) == (taller > terms.height_limit)
  claim result.layers.limits.has(:weight) == (heavier > limits.max_pallet_grams)
  claim truck.limits.has(:floor_space) == (truck.count == result.trailer.count())
  claim truck.limits.has(:weight)
    == (result.truck_grams() + result.pallet_grams() > limits.max_truck_grams)
  claim result.layers.limits.has(:height) or result.layers.limits.has(:weight)
  claim truck.limits.has(:floor_space) or truck.limits.has(:weight)

  case = cases.case_for(resize, terms.pack, terms.cereal)
  deck = terms.pallet.deck()
  best = patterns.choose(deck, Footprint { length: case.length, width: case.width })
  layer_grams = best.layout.count() * case.grams

  // At least one layer fits, since the cases can't cover more than the deck.
  proof one_layer_is_light(best.layout.count(), case, deck)
  prove deck.length * deck.width <= 1_300_000
  prove deck_grams + layer_grams <= limits.max_pallet_grams
  prove best.layout.count() >= 1
  layers = limits.layers_per_pallet(case.height, layer_grams, terms.height_limit)
  trailer = patterns.choose(trailer_floor, deck).layout
  pallets_per_truck =
    limits.pallets_per_truck(trailer.count(), deck_grams + layers.count * layer_grams)
  Shipment {
    resize,
    terms,
    case,
    pattern: best.pattern,
    layer: best.layout,
    layers,
    trailer,
    pallets_per_truck,
  }
}

proof fn one_layer_is_light(count: Int, case: Case, deck: Footprint) {
  require 0 <= count and count * (case.length * case.width) <= deck.length * deck.width
  require 4 * case.grams <= 3 * (case.length * case.width)
  claim 4 * (count * case.grams) <= 3 * (deck.length * deck.width)
}

// These describe a full pallet and a full truck.
pub fn Shipment.cases_per_pallet(self) -> Int { @layer.count() * @layers.count }
pub fn Shipment.pallet_height(self) -> Int { deck_height + @layers.count * @case.height }
pub fn Shipment.pallet_grams(self) -> Int { deck_grams + @cases_per_pallet() * @case.grams }
pub fn Shipment.truck_grams(self) -> Int { @pallets_per_truck.count * @pallet_grams() }

pub fn Shipment.cartons_per_truck(self) -> Int {
  @terms.pack.count() * @cases_per_pallet() * @pallets_per_truck.count
}

// These describe the whole order. Its last pallet and its last truck may be partly empty.
pub fn Shipment.cases(self) -> Int {
  claim (result - 1) * @terms.pack.count() < @terms.order <= result * @terms.pack.count()

  @terms.order.ceil_div(@terms.pack.count())
}

pub fn Shipment.pallets(self) -> Int {
  claim (result - 1) * @cases_per_pallet() < @cases() <= result * @cases_per_pallet()

  @cases().ceil_div(@cases_per_pallet())
}

pub fn Shipment.trucks(self) -> Int {
  claim never panics
  claim terminates

  // No carton is left behind, and one truck fewer wouldn't do.
  claim result * @cartons_per_truck() >= @terms.order
  claim (result - 1) * @cartons_per_truck() < @terms.order

  trucks = @pallets().ceil_div(@pallets_per_truck.count)
  prove (trucks - 1) * @pallets_per_truck.count * @cases_per_pallet() < @cases()
  trucks
}

// Whether one truck has the places and the strength for so many pallets, with so many cases in all.
spec fn Shipment.can_haul(self, pallets: Int, cases: Int) -> Bool {
  pallets <= @trailer.count()
    and pallets * deck_grams + cases * @case.grams <= limits.max_truck_grams
}

// However the same pallets are shared out, fewer trucks won't carry them. One truck has the last
// pallet and `beside_last` full ones, and `others` has the full pallets on each of the rest.
pub proof fn no_truck_is_needless(shipment: Shipment, beside_last: Int, others: [Int]) {
  spec full = shipment.cases_per_pallet()

  require others.sum() + beside_last + 1 == shipment.pallets()
  require shipment.can_haul(beside_last + 1, shipment.cases() - others.sum() * full)
  require every pallets in others { shipment.can_haul(pallets, pallets * full) }

  claim others.size + 1 >= shipment.trucks()
}

pub fn Shipment.dollars_per_year(self) -> Int { @trucks() * dollars_per_trip * orders_per_year }

// Each truck's load, as the number of cases on each of its pallets.
pub fn Shipment.loads(self) -> List<List<Int>> {
  // Every truck, pallet and case that the page counts is there, and no others.
  claim result.size == @trucks()
  claim result.sum(load => load.size) == @pallets()
  claim result.sum(load => load.sum()) == @cases()

  // No truck is overfull or overweight.
  claim every load in result { @can_haul(load.size, load.sum()) }

  // No truck or pallet is empty or overfull, and only the last of each may be short.
  claim every load in result { 1 <= load.size <= @pallets_per_truck.count }
  claim every load in result {
    every count in load { 1 <= count <= @cases_per_pallet() }
  }

  claim every load in result[..result.size - 1] { load.size == @pallets_per_truck.count }
  claim every truck, load in result {
    every place, count in load {
      count == @cases_per_pallet() or (truck == result.size - 1 and place == load.size - 1)
    }
  }

  (full, room) = (@cases_per_pallet(), @pallets_per_truck.count)

  // The cases are shared out among the trucks, and then each truck's among its pallets.
  shares = portions(@cases(), room * full)
  loads = shares.map(share => portions(share, full))

  // Every truck before the last has full pallets in all its places, and the last has the rest.
  spec last = shares.size - 1
  prove last * room < @pallets() <= (last + 1) * room
  prove shares.size == @trucks()
  prove every i in 0..last {
    loads[i].size == room and (every count in loads[i] { count == full })
  }

  prove 1 <= loads[last].size <= room
  prove loads[last].size == @pallets() - last * room
  prove loads[..last].sum(load => load.size) == last * room
  loads
}

// Divides `total` into full portions, and one more for what's left over.
fn portions(total: Int, full: Int) -> List<Int> {
  require total >= 1 and full >= 1
  claim result.sum() == total
  claim (result.size - 1) * full < total <= result.size * full
  claim every i in 0..result.size - 1 { result[i] == full }
  claim result[result.size - 1] == total - (result.size - 1) * full

  before_last = (total - 1) / full
  List.filled(before_last, full) + [total - before_last * full]
}
