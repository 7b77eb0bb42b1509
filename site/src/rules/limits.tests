test "a stack may reach the height limit, but not pass it" {
  expect layers_per_pallet(300, 50_000, 2250, 1_000_000) == Capacity { count: 7, limits: [:height] }
  expect layers_per_pallet(300, 50_000, 2249, 1_000_000) == Capacity { count: 6, limits: [:height] }
}

test "the pallet's own weight counts toward its limit" {
  expect layers_per_pallet(300, 195_000, 2250, 1_000_000)
    == Capacity { count: 5, limits: [:weight] }
  expect layers_per_pallet(300, 195_001, 2250, 1_000_000)
    == Capacity { count: 4, limits: [:weight] }
}

test "a pallet may weigh just what the reader allows" {
  expect layers_per_pallet(300, 51_000, 2600, 382_000) == Capacity { count: 7, limits: [:weight] }
  expect layers_per_pallet(300, 51_000, 2600, 381_000) == Capacity { count: 6, limits: [:weight] }
}

test "a layer fills up by floor space or by weight" {
  layers = [8, 9, 10].map(spots => pieces_on_floor(spots, 25_000, 250_000, floor_grams: deck_grams))
  expect layers == [
    Capacity { count: 8, limits: [:floor_space] },
    Capacity { count: 9, limits: [:floor_space, :weight] },
    Capacity { count: 9, limits: [:weight] },
  ]
}

test "a truck fills up by floor space or by weight" {
  expect pieces_on_floor(26, 382_000, max_truck_grams)
    == Capacity { count: 26, limits: [:floor_space] }
  expect pieces_on_floor(26, 844_000, max_truck_grams) == Capacity { count: 23, limits: [:weight] }
}

test "a tie names both limits" {
  expect layers_per_pallet(300, 130_000, 2250, 1_000_000).limits == [:height, :weight]
  expect pieces_on_floor(26, 760_000, max_truck_grams).limits == [:floor_space, :weight]
}
