// How many cases go in a layer, layers on a pallet and pallets on a truck, and what stops there
// being more. Every weight here is in grams.
import ./numeric_terms { HeightLimit }

pub table Limit | label: Str {
  floor_space   | "floor space"
  height        | "height"
  weight        | "weight"
}

// There's more than one limit when each would stop the next piece by itself.
pub data Capacity { count: Int, limits: List<Limit> }

// The empty pallet's height, in millimeters, and its weight.
pub const deck_height = 150
pub const deck_grams = 25_000

pub const max_truck_grams = 20_000_000

// How many cases go on a pallet's floor, or pallets on a trailer's. Where it can't bear a piece in
// every place, some stay empty. `floor_grams` is the floor's own weight, if the limit counts that.
pub fn pieces_on_floor(
  floor_spots: Size,
  piece_grams: Int,
  max_grams: Size,
  floor_grams: Size = 0,
) -> Capacity {
  require piece_grams > 0 and floor_grams <= max_grams
  claim 0 <= result.count <= floor_spots
  claim if floor_spots >= 1 and floor_grams + piece_grams <= max_grams { result.count >= 1 }
  claim floor_grams + result.count * piece_grams <= max_grams

  // The limits named are just those that one more piece would break, and there's always one.
  claim result.limits.has(:floor_space) == (result.count == floor_spots)
  claim result.limits.has(:weight) == (floor_grams + (result.count + 1) * piece_grams > max_grams)
  claim not result.limits.has(:height)
  claim result.limits.has(:floor_space) or result.limits.has(:weight)

  tighter(:floor_space, floor_spots, (max_grams - floor_grams) / piece_grams)
}

// Both limits count the pallet itself.
pub fn layers_per_pallet(
  layer_height: Int,
  layer_grams: Int,
  height_limit: HeightLimit,
  max_grams: Size,
) -> Capacity {
  require layer_height > 0 and layer_grams > 0 and deck_grams <= max_grams
  claim result.count >= 0
  claim if deck_height + layer_height <= height_limit and deck_grams + layer_grams <= max_grams {
    result.count >= 1
  }

  claim deck_height + result.count * layer_height <= height_limit
  claim deck_grams + result.count * layer_grams <= max_grams

  // The limits named are just those that one more layer would break, and there's always one.
  claim result.limits.has(:height)
    == (deck_height + (result.count + 1) * layer_height > height_limit)
  claim result.limits.has(:weight) == (deck_grams + (result.count + 1) * layer_grams > max_grams)
  claim not result.limits.has(:floor_space)
  claim result.limits.has(:height) or result.limits.has(:weight)

  by_height = (height_limit - deck_height) / layer_height
  tighter(:height, by_height, (max_grams - deck_grams) / layer_grams)
}

fn tighter(room: Limit, by_room: Int, by_weight: Int) -> Capacity {
  var limits = List<Limit>()
  if by_room <= by_weight { limits.push(room) }
  if by_weight <= by_room { limits.push(:weight) }
  Capacity { count: min(by_room, by_weight), limits }
}
