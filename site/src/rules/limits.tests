test "a stack may reach the height limit, but not pass it" {
  expect layers_per_pallet(300, 50_000, 2250, 1000) == Capacity { count: 7, limits: [:height] }
  expect layers_per_pallet(300, 50_000, 2249, 1000) == Capacity { count: 6, limits: [:height] }
}

test "the pallet's own weight counts toward its limit" {
  expect layers_per_pallet(300, 195_000, 2250, 1000) == Capacity { count: 5, limits: [:weight] }
  expect layers_per_pallet(300, 195_001, 2250, 1000) == Capacity { count: 4, limits: [:weight] }
}

test "a pallet may weigh just what the reader allows" {
  expect layers_per_pallet(300, 51_000, 2600, 382) == Capacity { count: 7, limits: [:weight] }
  expect layers_per_pallet(300, 51_000, 2600, 381) == Capacity { count: 6, limits: [:weight] }
}

test "a layer fills up by floor space or by weight" {
  expect cases_per_layer(8, 25_000, 250) == Capacity { count: 8, limits: [:floor_space] }
  expect cases_per_layer(9, 25_000, 250) == Capacity { count: 9, limits: [:floor_space, :weight] }
  expect cases_per_layer(10, 25_000, 250) == Capacity { count: 9, limits: [:weight] }
}

test "a truck fills up by floor space or by weight" {
  expect pallets_per_truck(26, 382_000) == Capacity { count: 26, limits: [:floor_space] }
  expect pallets_per_truck(26, 844_000) == Capacity { count: 23, limits: [:weight] }
}

test "a tie names both limits" {
  expect layers_per_pallet(300, 130_000, 2250, 1000).limits == [:height, :weight]
  expect pallets_per_truck(26, 760_000).limits == [:floor_space, :weight]
}
