import ./own_box { OwnBox }

fn place_of(offer: Shipment?) -> (Side, Int)? {
  offer.map(found => (found.resize.side, found.resize.size))
}

const puffs = Product.own(OwnBox {
  name: "Puffs",
  width: 202,
  depth: 56,
  height: 235,
  grams: 500,
  across: 2,
  deep: 6,
})

test "a width wins its tie with a depth, and a smaller change wins on any side" {
  expect [(Side.width, 192), (Side.depth, 66)]
    .map(((side, size)) => plan(Resize(side, size, product: puffs), Terms {}).trucks())
    .all(trucks => trucks > 6)
  offers = find(puffs, Terms {})
  expect place_of(offers.adding) == (Side.width, 192)
    and place_of(offers.saving) == (Side.depth, 53)
}

test "on one side, a tie goes to the larger size" {
  wide = Product.own(OwnBox {
    name: "Wide",
    width: 249,
    depth: 52,
    height: 280,
    grams: 400,
    across: 2,
    deep: 6,
  })

  expect [214, 249, 284].map(size => plan(Resize(:width, size, product: wide), Terms {}).trucks())
    == [6, 7, 6]
  expect place_of(find(wide, Terms {}).saving) == (Side.width, 284)
}

// A plain model, which walks outward from today's size on all three sides at once.
fn first_met(product: Product, terms: Terms, direction: Int) -> (Side, Int)? {
  for reach in 1..=80 {
    for side in [Side.width, Side.depth, Side.height] {
      today = product.size_today(side)
      if reach > today / 5 { continue }
      usual = plan(Resize(side, today, product: product), terms).trucks()
      for size in [today + reach, today - reach] {
        trucks = plan(Resize(side, size, product: product), terms).trucks()
        if (trucks - usual) * direction > 0 { return (side, size) }
      }
    }
  }

  none
}

test "the offers are the first that a walk outward meets" (box: OwnBox, terms: Terms) {
  offers = find(:own(box), terms)
  expect place_of(offers.adding) == first_met(:own(box), terms, 1)
  expect place_of(offers.saving) == first_met(:own(box), terms, -1)
}
