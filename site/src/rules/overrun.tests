import ./patterns
import ./sample_boxes { OurCaseSide }

fn line_for(length: layout.Length, width: layout.Length) -> Line? {
  ten = patterns.choose(
    Footprint { length: 1200, width: 1000 },
    Footprint { length: 400, width: 300 },
  )
  worst_line(ten.layout, Footprint { length, width })
}

test "the line that sticks out farthest takes the blame" {
  expect line_for(402, 300) == Line { sizes: [402, 402, 402], room: 1200 }
  expect line_for(400, 304) == Line { sizes: [304, 304, 304, 304], room: 1200 }
}

test "a line across the pallet can be the one" {
  rows =
    patterns.choose(Footprint { length: 1200, width: 1000 }, Footprint { length: 396, width: 328 })
  expect worst_line(rows.layout, Footprint { length: 396, width: 334 })
    == Line { sizes: [334, 334, 334], room: 1000 }
}

test "no line is blamed while the layout still fits" { expect line_for(400, 300) is none }

type Growth = Int where 0 <= it <= 40

test "no line, at any millimeter, sticks out farther than the one that's blamed" (
  length: OurCaseSide,
  width: OurCaseSide,
  longer: Growth,
  wider: Growth,
) {
  layer =
    patterns.choose(Footprint { length: 1200, width: 1000 }, Footprint { length, width }).layout
  spots = layer.spots()
  var worst = 0
  for at in 0..1200 {
    var row = 0, column = 0
    for spot in spots {
      (along, across) = if spot.is_turned { (wider, longer) } else { (longer, wider) }
      if spot.y <= at < spot.y + spot.size.width { row += spot.size.length + along }
      if spot.x <= at < spot.x + spot.size.length { column += spot.size.width + across }
    }

    worst = max(worst, max(row - 1200, column - 1000))
  }

  blamed = worst_line(layer, Footprint { length: length + longer, width: width + wider })
  expect blamed?.excess() == if worst > 0 { some(worst) } else { none }
}
