import ./sample_boxes { oat_crunch_box }

test "a side that hasn't been dragged gives today's carton" (side: Side) {
  expect Resize.unchanged(side).carton() == Product.ours.today()
  expect Resize.unchanged(side).change() == 0
}

test "the partner is rounded up to a tenth of a millimeter" {
  // 193 × 280 / 196 is 275.71, 46 × 280 / 49 is 262.86, and 46 × 280 / 283 is 45.51.
  expect Resize(:width, 196).carton() == Carton { width: 1960, depth: 460, height: 2758 }
  expect Resize(:depth, 49).carton() == Carton { width: 1930, depth: 490, height: 2629 }
  expect Resize(:height, 283).carton() == Carton { width: 1930, depth: 456, height: 2830 }
}

test "a drag stops at the ends of the range" {
  expect Resize(:width, -5).size == 160
  expect Resize(:width, 9000).size == 230
}

test "a client's charts run a fifth of today's size, rounded down, either way" {
  oat_crunch = Product.own(oat_crunch_box)
  expect Side.all.map(side => (oat_crunch.smallest(side), oat_crunch.largest(side)))
    == [(157, 235), (58, 86), (236, 354)]

  // 196 × 295 / 157 is 368.28.
  expect Resize(:width, 0, product: oat_crunch).carton()
    == Carton { width: 1570, depth: 720, height: 3683 }
}
