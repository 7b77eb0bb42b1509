// Follows one carton through its case, its pallet and its truck, to the trucks that an order needs.
must not panic

import ./carton { Resize, Side }
import ./cases { Case, Cereal, Pack, Packing }
import ./layout { Footprint, Layout, Length, Spot }
import ./limits { Capacity, deck_grams, deck_height }
import ./numeric_terms { HeightLimit, NumericTerm, Order, TripCost, WeightLimit }
import ./own_box { OwnBox }
import ./patterns { Pattern }

pub table Pallet | label: Str   | length: Length | width: Length {
  industrial     | "Industrial" | 1200           | 1000
  euro           | "Euro"       | 1200           | 800
  american       | "48 × 40 in" | 1219           | 1016
}

pub fn Pallet.deck(self) -> Footprint { Footprint { length: @length, width: @width } }

// The usable floor of a semi-trailer.
pub const trailer_floor = Footprint { length: 13_500, width: 2450 }

const orders_per_year = 52

// Everything that the reader can choose, apart from the carton. The pack and the cereal only
// apply to our own box.
pub data Terms {
  pack: Pack = :twelve,
  cereal: Cereal = :flakes,
  pallet: Pallet = :industrial,
  height_limit: HeightLimit = 2200,
  weight_limit: WeightLimit = 1000,
  order: Order = 80_000,
  trip: TripCost = 1400,
}

pub fn Terms.number(self, term: NumericTerm) -> Int {
  match term {
    :height_limit => @height_limit
    :weight_limit => @weight_limit
    :order => @order
    :trip => @trip
  }
}

// These terms with one number changed, or none if that number is out of its range.
pub fn Terms.changed(self, term: NumericTerm, number: Int) -> Terms? {
  claim (result is not none) == (term.least <= number <= term.most)
  claim if result is some(terms) {
    every other: NumericTerm {
      terms.number(other) == (if other == term { number } else { @number(other) })
    }
  }

  match term {
    :height_limit => Terms { ..self, height_limit: try HeightLimit.of(number) }
    :weight_limit => Terms { ..self, weight_limit: try WeightLimit.of(number) }
    :order => Terms { ..self, order: try Order.of(number) }
    :trip => Terms { ..self, trip: try TripCost.of(number) }
  }
}

// The reader gives this limit in whole kilograms, but everything is weighed in grams.
pub fn Terms.max_pallet_grams(self) -> Int {
  // The claims on a shipment's weight call this too, so they wouldn't notice a slip in it.
  claim result % 1000 == 0 and result / 1000 == @weight_limit

  1000 * @weight_limit
}

// Only `plan` makes one. `layer` and `trailer` have the places, and weight may leave some empty.
pub type Shipment {
  pub readonly resize: Resize,
  pub readonly terms: Terms,
  pub readonly case: Case,
  pub readonly pattern: Pattern,
  pub readonly layer: Layout,
  pub readonly cases_per_layer: Capacity,
  pub readonly layers: Capacity,
  pub readonly trailer: Layout,
  pub readonly pallets_per_truck: Capacity,
}
  // Every level holds something, so nothing divides by zero.
  claim @cases_per_layer.count >= 1 and @layers.count >= 1 and @pallets_per_truck.count >= 1

  // Every case has a place, and a layer with an empty place has nothing on top of it.
  claim @cases_per_layer.count <= @layer.count()
  claim @cases_per_layer.count == @layer.count() or @layers.count == 1

  // No pallet is too heavy.
  claim deck_grams + @layers.count * @cases_per_layer.count * @case.grams
    <= @terms.max_pallet_grams()

  // A truck takes as many full pallets as it can, without being overfull or overweight.
  claim @pallets_per_truck.count <= @trailer.count()
  claim @pallets_per_truck.count
      * (deck_grams + @layers.count * @cases_per_layer.count * @case.grams)
    <= limits.max_truck_grams
  claim @pallets_per_truck.count == @trailer.count()
    or (@pallets_per_truck.count + 1)
        * (deck_grams + @layers.count * @cases_per_layer.count * @case.grams)
      > limits.max_truck_grams

pub fn plan(resize: Resize, terms: Terms) -> Shipment {
  // Every carton on offer can be shipped, under any terms.
  claim never panics
  claim terminates

  claim result.resize == resize and result.terms == terms

  // The layer is made of this carton's cases, and lies on the pallet that was chosen.
  claim result.case == cases.case_for(resize, terms.pack, terms.cereal)
  claim result.layer.piece == Footprint { length: result.case.length, width: result.case.width }
  claim result.layer.floor == terms.pallet.deck()
  spec chosen = patterns.choose(result.layer.floor, result.layer.piece)
  claim result.layer == chosen.layout and result.pattern == chosen.pattern
  claim result.trailer.piece == terms.pallet.deck() and result.trailer.floor == trailer_floor
  claim result.trailer == patterns.choose(trailer_floor, terms.pallet.deck()).layout

  // No pallet is too tall.
  claim result.pallet_height() <= terms.height_limit

  // A layer is whole if the pallet can bear it, as it always can from 1,000 kg up.
  spec layer = result.cases_per_layer
  claim (layer.count == result.layer.count())
    == (deck_grams + result.layer.count() * result.case.grams <= terms.max_pallet_grams())
  claim if terms.weight_limit >= 1000 {
    layer.count == result.layer.count() and not layer.limits.has(:weight)
  }

  // The limits that the page names are just those that one more case, layer or pallet would break.
  spec taller = result.pallet_height() + result.case.height
  spec heavier = result.pallet_grams() + layer.count * result.case.grams
  spec truck = result.pallets_per_truck
  claim layer.limits.has(:floor_space) == (layer.count == result.layer.count())
  claim layer.limits.has(:weight)
    == (deck_grams + (layer.count + 1) * result.case.grams > terms.max_pallet_grams())
  claim result.layers.limits.has(:height) == (taller > terms.height_limit)
  claim result.layers.limits.has(:weight) == (heavier > terms.max_pallet_grams())
  claim truck.limits.has(:floor_space) == (truck.count == result.trailer.count())
  claim truck.limits.has(:weight)
    == (result.truck_grams() + result.pallet_grams() > limits.max_truck_grams)
  claim layer.limits.has(:floor_space) or layer.limits.has(:weight)
  claim result.layers.limits.has(:height) or result.layers.limits.has(:weight)
  claim truck.limits.has(:floor_space) or truck.limits.has(:weight)

  case = cases.case_for(resize, terms.pack, terms.cereal)
  deck = terms.pallet.deck()
  best = patterns.choose(deck, Footprint { length: case.length, width: case.width })
  max_grams = terms.max_pallet_grams()
  cases_per_layer =
    limits.pieces_on_floor(best.layout.count(), case.grams, max_grams, floor_grams: deck_grams)
  layer_grams = cases_per_layer.count * case.grams

  // A whole layer and one more case are within 1,000 kg, since the cases can't cover more than the
  // deck.
  proof one_layer_is_light(best.layout.count(), case, deck)
  prove deck_grams + (best.layout.count() + 1) * case.grams <= 1_000_000
  layers = limits.layers_per_pallet(case.height, layer_grams, terms.height_limit, max_grams)
  trailer = patterns.choose(trailer_floor, deck).layout
  pallet_grams = deck_grams + layers.count * layer_grams
  pallets_per_truck = limits.pieces_on_floor(trailer.count(), pallet_grams, limits.max_truck_grams)
  Shipment {
    resize,
    terms,
    case,
    pattern: best.pattern,
    layer: best.layout,
    cases_per_layer,
    layers,
    trailer,
    pallets_per_truck,
  }
}

// Today, a client's case is made of her figures alone, whichever cereal and pack were chosen.
pub proof fn own_box_is_used_whole(box: OwnBox, side: Side, terms: Terms) {
  spec case = cases.case_for(Resize.unchanged(side, product: :own(box)), terms.pack, terms.cereal)
  claim case.length == box.across * box.width + 10 and case.width == box.deep * box.depth + 10
  claim case.height == box.height + 10 and case.grams == box.across * box.deep * box.grams + 300
}

proof fn one_layer_is_light(count: Int, case: Case, deck: Footprint) {
  require 0 <= count and count * (case.length * case.width) <= deck.length * deck.width
  require 4 * case.grams <= 3 * (case.length * case.width)
  claim 4 * (count * case.grams) <= 3 * (deck.length * deck.width)
}

pub fn Shipment.packing(self) -> Packing {
  cases.packing(@resize.product, @terms.pack, @terms.cereal)
}

// Where a layer's cases stand, on a pallet that may be turned. Any empty places are the last ones.
pub fn Shipment.case_spots(self, is_turned: Bool = false) -> List<Spot> {
  claim result.size == @cases_per_layer.count
  claim every spot in result { layout.is_on(spot, @layer.floor.turned_if(is_turned)) }
  claim layout.none_overlap(result)

  @layer.spots_turned_if(is_turned)[..@cases_per_layer.count]
}

// These describe a full pallet, and a truck of full pallets.
pub fn Shipment.cases_per_pallet(self) -> Int { @cases_per_layer.count * @layers.count }
pub fn Shipment.pallet_height(self) -> Int { deck_height + @layers.count * @case.height }
pub fn Shipment.pallet_grams(self) -> Int { deck_grams + @cases_per_pallet() * @case.grams }
pub fn Shipment.truck_grams(self) -> Int { @pallets_per_truck.count * @pallet_grams() }

pub fn Shipment.cartons_per_truck(self) -> Int {
  @packing().count() * @cases_per_pallet() * @pallets_per_truck.count
}

// These describe the whole order. Its last pallet and its last truck may be partly empty.
pub fn Shipment.cases(self) -> Int {
  claim (result - 1) * @packing().count() < @terms.order <= result * @packing().count()

  @terms.order.ceil_div(@packing().count())
}

pub fn Shipment.pallets(self) -> Int {
  claim (result - 1) * @cases_per_pallet() < @cases() <= result * @cases_per_pallet()

  @cases().ceil_div(@cases_per_pallet())
}

pub fn Shipment.last_pallet_cases(self) -> Int {
  claim 1 <= result <= @cases_per_pallet()

  @cases() - (@pallets() - 1) * @cases_per_pallet()
}

pub fn Shipment.last_pallet_grams(self) -> Int { deck_grams + @last_pallet_cases() * @case.grams }

// Whether the last pallet is light enough to go on a truck that can take no more full ones.
pub fn Shipment.has_rider(self) -> Bool {
  @pallets() > 1
    and (@pallets() - 1) % @pallets_per_truck.count == 0
    and @pallets_per_truck.count < @trailer.count()
    and @truck_grams() + @last_pallet_grams() <= limits.max_truck_grams
}

pub fn Shipment.trucks(self) -> Int {
  claim never panics
  claim terminates

  // Every pallet has a place, and no truck is empty.
  spec room = @pallets_per_truck.count
  claim if @has_rider() {
    @pallets() == result * room + 1
  } else {
    (result - 1) * room < @pallets() <= result * room
  }

  (@pallets() - (if @has_rider() { 1 } else { 0 })).ceil_div(@pallets_per_truck.count)
}

// Whether one truck has the places and the strength for so many pallets, with so many cases in all.
spec fn Shipment.can_haul(self, pallets: Int, cases: Int) -> Bool {
  pallets <= @trailer.count()
    and pallets * deck_grams + cases * @case.grams <= limits.max_truck_grams
}

// However the same pallets are shared out, fewer trucks won't carry them. One truck has the last
// pallet and `beside_last` full ones, and `others` has the full pallets on each of the rest.
pub proof fn no_truck_is_needless(shipment: Shipment, beside_last: Int, others: [Int]) {
  spec full = shipment.cases_per_pallet()

  require others.sum() + beside_last + 1 == shipment.pallets()
  require shipment.can_haul(beside_last + 1, shipment.cases() - others.sum() * full)
  require every pallets in others { shipment.can_haul(pallets, pallets * full) }

  claim others.size + 1 >= shipment.trucks()

  // No truck has more full pallets than the count, so only a rider can make room for one more.
  spec room = shipment.pallets_per_truck.count
  prove every pallets in others { pallets <= room }
  prove others.sum() <= others.size * room
  prove shipment.cases() - others.sum() * full == beside_last * full + shipment.last_pallet_cases()
  if shipment.pallets() > (others.size + 1) * room {
    prove beside_last == room and shipment.pallets() - 1 == (others.size + 1) * room
    prove shipment.has_rider()
  }
}

pub fn Shipment.dollars_per_year(self) -> Int { @trucks() * @terms.trip * orders_per_year }

// Each truck's load, as the number of cases on each of its pallets.
pub fn Shipment.loads(self) -> List<List<Int>> {
  // Every truck, pallet and case that the page counts is there, and no others.
  claim result.size == @trucks()
  claim result.sum(load => load.size) == @pallets()
  claim result.sum(load => load.sum()) == @cases()

  // No truck is overfull or overweight.
  claim every load in result { @can_haul(load.size, load.sum()) }

  // No truck or pallet is empty, no pallet is overfull, and only the last of each may be short.
  claim every load in result { 1 <= load.size }
  claim every load in result {
    every count in load { 1 <= count <= @cases_per_pallet() }
  }

  claim every load in result[..result.size - 1] { load.size == @pallets_per_truck.count }
  claim every truck, load in result {
    every place, count in load {
      count == @cases_per_pallet() or (truck == result.size - 1 and place == load.size - 1)
    }
  }

  // The last truck has one pallet more than its count of full ones just when the story says so.
  claim result[result.size - 1].size <= @pallets_per_truck.count + 1
  claim @has_rider() == (result[result.size - 1].size > @pallets_per_truck.count)

  (full, room) = (@cases_per_pallet(), @pallets_per_truck.count)

  // Every truck before the last has all the full pallets that it can take, and the last has the
  // rest.
  before_last = @trucks() - 1
  beside_last = @pallets() - 1 - before_last * room
  (full_load, last_load) =
    (List.filled(room, full), List.filled(beside_last, full) + [@last_pallet_cases()])
  proof last_truck_is_light(self, beside_last)
  prove full_load.sum() == room * full
    and last_load.sum() == beside_last * full + @last_pallet_cases()
  prove before_last * full_load.sum() + last_load.sum() == @cases()
  prove @can_haul(full_load.size, full_load.sum()) and @can_haul(last_load.size, last_load.sum())

  earlier = List.filled(before_last, full_load)
  prove earlier.sum(load => load.size) == before_last * room
  prove earlier.sum(load => load.sum()) == before_last * full_load.sum()
  earlier + [last_load]
}

proof fn last_truck_is_light(shipment: Shipment, beside_last: Int) {
  spec room = shipment.pallets_per_truck.count

  require 0 <= beside_last < room or (beside_last == room and shipment.has_rider())

  claim shipment.can_haul(
    beside_last + 1,
    beside_last * shipment.cases_per_pallet() + shipment.last_pallet_cases(),
  )
}
