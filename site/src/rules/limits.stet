// How many cases go in a layer, layers on a pallet and pallets on a truck, and what stops there
// being more.

pub table Limit | label: Str {
  floor_space   | "floor space"
  height        | "height"
  weight        | "weight"
}

// There's more than one limit when each would stop the next piece by itself.
pub data Capacity { count: Int, limits: List<Limit> }

// The empty pallet's height, in millimeters, and its weight.
pub const deck_height = 150
pub const deck_grams = 25_000

pub const max_truck_grams = 20_000_000

// The tallest that a loaded pallet may be, in millimeters.
pub type HeightLimit = Int where 1600 <= it <= 2600

// The most that a loaded pallet may weigh, in kilograms, with the pallet itself.
pub type WeightLimit = Int where 250 <= it <= 1500

// Where a pallet can't bear even one whole layer, some of that layer's places stay empty.
pub fn cases_per_layer(floor_spots: Size, case_grams: Int, weight_limit: WeightLimit) -> Capacity {
  require case_grams > 0
  claim 0 <= result.count <= floor_spots
  claim if floor_spots >= 1 and deck_grams + case_grams <= 1000 * weight_limit { result.count >= 1 }

  claim deck_grams + result.count * case_grams <= 1000 * weight_limit
  claim result.limits.has(:floor_space) == (result.count == floor_spots)
  claim result.limits.has(:weight)
    == (deck_grams + (result.count + 1) * case_grams > 1000 * weight_limit)
  claim not result.limits.is_empty() and not result.limits.has(:height)
  claim result.limits.has(:floor_space) or result.limits.has(:weight)

  tighter(:floor_space, floor_spots, (1000 * weight_limit - deck_grams) / case_grams)
}

pub fn layers_per_pallet(
  layer_height: Int,
  layer_grams: Int,
  height_limit: HeightLimit,
  weight_limit: WeightLimit,
) -> Capacity {
  require layer_height > 0 and layer_grams > 0
  claim result.count >= 0
  claim if deck_height + layer_height <= height_limit
      and deck_grams + layer_grams <= 1000 * weight_limit {
    result.count >= 1
  }

  claim deck_height + result.count * layer_height <= height_limit
  claim deck_grams + result.count * layer_grams <= 1000 * weight_limit

  // The limits named are just those that one more layer would break, and there's always one.
  claim result.limits.has(:height)
    == (deck_height + (result.count + 1) * layer_height > height_limit)
  claim result.limits.has(:weight)
    == (deck_grams + (result.count + 1) * layer_grams > 1000 * weight_limit)
  claim not result.limits.is_empty() and not result.limits.has(:floor_space)
  claim result.limits.has(:height) or result.limits.has(:weight)

  by_height = (height_limit - deck_height) / layer_height
  tighter(:height, by_height, (1000 * weight_limit - deck_grams) / layer_grams)
}

pub fn pallets_per_truck(floor_spots: Size, pallet_grams: Int) -> Capacity {
  require pallet_grams > 0
  claim 0 <= result.count <= floor_spots
  claim if floor_spots >= 1 and pallet_grams <= max_truck_grams { result.count >= 1 }
  claim result.count * pallet_grams <= max_truck_grams
  claim result.limits.has(:floor_space) == (result.count == floor_spots)
  claim result.limits.has(:weight) == ((result.count + 1) * pallet_grams > max_truck_grams)
  claim not result.limits.is_empty() and not result.limits.has(:height)
  claim result.limits.has(:floor_space) or result.limits.has(:weight)

  tighter(:floor_space, floor_spots, max_truck_grams / pallet_grams)
}

fn tighter(room: Limit, by_room: Int, by_weight: Int) -> Capacity {
  var limits = List<Limit>()
  if by_room <= by_weight { limits.push(room) }
  if by_weight <= by_room { limits.push(:weight) }
  Capacity { count: min(by_room, by_weight), limits }
}
