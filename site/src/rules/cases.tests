import ./carton { Resize }

test "today's case holds two cartons across and six deep" {
  expect case_for(Resize(:width, 193), :twelve, :flakes)
    == Case { length: 396, width: 286, height: 290, grams: 5100 }
}

test "a case is cut to the next whole millimeter" {
  // Eight cartons that are 45.6 mm deep come to 364.8 mm.
  expect case_for(Resize(:height, 283), :eight, :muesli)
    == Case { length: 203, width: 375, height: 293, grams: 10_300 }
}
