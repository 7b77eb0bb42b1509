import ./carton { Product }
import ./sample_boxes { oat_crunch_box }

// Cases in a layer, layers on a pallet, pallets on a truck, and trucks.
fn counts(resize: Resize, terms: Terms = Terms {}) -> (Int, Int, Int, Int) {
  shipment = plan(resize, terms)
  (
    shipment.cases_per_layer.count,
    shipment.layers.count,
    shipment.pallets_per_truck.count,
    shipment.trucks(),
  )
}

test "two millimeters on any side are free, and the third costs a truck" (side: Side) {
  expect counts(Resize(side, Product.ours.size_today(side) + each(0, 1, 2))) == (10, 7, 26, 4)
  expect plan(Resize(side, Product.ours.size_today(side) + 3), Terms {}).trucks() == 5
}

test "width and depth lose cases from a layer, and height loses a layer" {
  expect counts(Resize(:width, 196)) == (9, 7, 26, 5)
  expect counts(Resize(:depth, 49)) == (9, 7, 26, 5)
  expect counts(Resize(:height, 283)) == (10, 6, 26, 5)
}

test "heavier cereal runs into the truck's weight limit, and then the pallet's" {
  expect counts(Resize(:width, 193), Terms { cereal: :granola }) == (10, 7, 23, 5)
  expect counts(Resize(:width, 193), Terms { cereal: :muesli }) == (10, 6, 21, 6)
}

test "a lower weight limit takes layers off, and a higher one lets them on" {
  today = Resize(:width, 193)
  expect counts(today, terms: Terms { weight_limit: 382 }) == (10, 7, 26, 4)
  expect counts(today, terms: Terms { weight_limit: 381 }) == (10, 6, 26, 5)
  expect counts(today, terms: Terms { weight_limit: 250 }) == (10, 4, 26, 7)
  expect counts(today, terms: Terms { cereal: :muesli, weight_limit: 1500 }) == (10, 7, 18, 6)
}

test "a trailer takes the numbers of pallets that haulers quote" {
  spots = Pallet.all.map(pallet => plan(Resize(:width, 193), Terms { pallet }).trailer.count())
  expect spots == [26, 33, 26]
}

test "what's left over rides on the last pallet of the last truck" {
  // 80,000 cartons need 6,667 cases, which are 95 pallets of 70 and one of 17.
  loads = plan(Resize(:width, 193), Terms {}).loads()
  expect loads.map(load => load.size) == [26, 26, 26, 18]
  expect loads[3] == List.filled(17, 70) + [17]
}

test "the loads hold every case, and none is empty or overfull" (
  side: Side,
  offset: u8,
  terms: Terms,
) {
  shipment = plan(
    Resize(side, side.our_smallest + offset % (side.our_largest - side.our_smallest + 1)),
    terms,
  )
  loads = shipment.loads()
  expect loads.size == shipment.trucks()
  expect loads.sum(load => load.sum()) == shipment.cases()
  for load in loads {
    expect 1 <= load.size <= shipment.trailer.count()
    expect load.count(count => count == shipment.cases_per_pallet())
      <= shipment.pallets_per_truck.count
    expect load.size * 25_000 + load.sum() * shipment.case.grams <= 20_000_000
    expect load.all(count => 1 <= count <= shipment.cases_per_pallet())
  }
}

test "every carton can be shipped, in whole layers, even at its heaviest and under the lowest limits" (
  side: Side,
  pack: Pack,
  pallet: Pallet,
) {
  terms = Terms { pack, pallet, cereal: :muesli, height_limit: 1600, weight_limit: each(250, 1000) }
  for size in side.our_smallest..=side.our_largest {
    shipment = plan(Resize(side, size), terms)
    expect shipment.cartons_per_truck() > 0
    expect shipment.cases_per_layer.count == shipment.layer.count()
  }
}

// A plain model of the loading dock, which starts a new truck when the next pallet won't go on.
fn loaded_one_by_one(shipment: Shipment) -> List<List<Int>> {
  var loads: List<List<Int>> = [[]], left = shipment.cases(), grams = 0
  while left > 0 {
    count = min(left, shipment.cases_per_pallet())
    pallet_grams = 25_000 + count * shipment.case.grams
    if loads[loads.size - 1].size == shipment.trailer.count() or grams + pallet_grams > 20_000_000 {
      loads.push([])
      grams = 0
    }

    loads[loads.size - 1].push(count)
    grams += pallet_grams
    left -= count
  }

  loads
}

test "a truck is only added for a pallet that won't go on the one before" (
  side: Side,
  offset: u8,
  terms: Terms,
) {
  resize = Resize(side, side.our_smallest + offset % (side.our_largest - side.our_smallest + 1))
  drawn = plan(resize, terms)

  // Few orders end just past a full truck, so those are tried on purpose.
  filled = (drawn.trucks() - 1) * drawn.cartons_per_truck()
  for extra_cases in 0..=drawn.cases_per_pallet() + 1 by 3 {
    order = Order.of(filled + extra_cases * terms.pack.count()) else terms.order
    shipment = plan(resize, Terms { ..terms, order })
    expect shipment.loads() == loaded_one_by_one(shipment)
    expect shipment.trucks() == loaded_one_by_one(shipment).size
  }
}

test "a client's box is shipped in its own case, whichever of our cereals and cases was chosen" (
  pack: Pack,
  cereal: Cereal,
) {
  (today, terms) = (Resize.unchanged(:width, product: :own(oat_crunch_box)), Terms { pack, cereal })
  expect plan(today, terms).case == Case { length: 402, width: 442, height: 305, grams: 6780 }
  expect counts(today, terms: terms) == (4, 6, 26, 11) and plan(today, terms).pallets() == 278
}

// A plain model of loading a pallet. The first layer goes on case by case, and the rest go on
// whole.
fn stacked_one_by_one(shipment: Shipment) -> Int {
  (places, case, terms) = (shipment.layer.count(), shipment.case, shipment.terms)
  var count = 0, height = 150 + case.height
  while count < places and 25_000 + (count + 1) * case.grams <= terms.weight_limit * 1000 {
    count += 1
  }

  while height + case.height <= terms.height_limit
      and 25_000 + (count + places) * case.grams <= terms.weight_limit * 1000 {
    count += places
    height += case.height
  }

  count
}

test "a pallet that can't bear a whole layer takes the cases that it can" {
  // A layer has places for 21 cases of 24.3 kg, which make 535.3 kg with the pallet.
  salt = OwnBox {
    name: "Salt",
    width: 100,
    depth: 40,
    height: 150,
    grams: 2000,
    across: 3,
    deep: 4,
  }

  today = Resize.unchanged(:width, product: :own(salt))
  expect counts(today, terms: Terms { weight_limit: 536 }) == (21, 1, 26, 13)
  expect counts(today, terms: Terms { weight_limit: 535 }) == (20, 1, 26, 13)
  expect counts(today, terms: Terms { weight_limit: 250 }) == (9, 1, 26, 29)
}

test "any client's box can be shipped at both ends of every chart" (
  box: OwnBox,
  side: Side,
  terms: Terms,
) {
  for size in [0, 1000] {
    shipment = plan(Resize(side, size, product: :own(box)), terms)
    expect shipment.loads() == loaded_one_by_one(shipment)
    expect shipment.pallet_height() <= terms.height_limit
    expect shipment.pallet_grams() <= 1000 * terms.weight_limit
    expect shipment.cases_per_pallet() == stacked_one_by_one(shipment)
  }
}
