import ./patterns

fn line_for(length: layout.Length, width: layout.Length) -> Line? {
  ten = patterns.choose(
    Footprint { length: 1200, width: 1000 },
    Footprint { length: 400, width: 300 },
  )
  worst_line(ten.layout, Footprint { length, width })
}

test "the line that sticks out farthest takes the blame" {
  expect line_for(402, 300) == Line { sizes: [402, 402, 402], room: 1200 }
  expect line_for(400, 304) == Line { sizes: [304, 304, 304, 304], room: 1200 }
}

test "a line across the pallet can be the one" {
  rows =
    patterns.choose(Footprint { length: 1200, width: 1000 }, Footprint { length: 396, width: 328 })
  expect worst_line(rows.layout, Footprint { length: 396, width: 334 })
    == Line { sizes: [334, 334, 334], room: 1000 }
}

test "no line is blamed while the layout still fits" { expect line_for(400, 300) is none }
