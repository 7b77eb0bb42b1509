const pallet = Footprint { length: 1200, width: 1000 }

type CaseSide = Int where 170 <= it <= 510

fn counts(length: Length, width: Length) -> List<Int?> {
  Pattern.all.map(pattern => fullest(pattern, pallet, Footprint { length, width })?.count())
}

fn chosen(length: Length, width: Length) -> (Pattern, Int) {
  attempt = choose(pallet, Footprint { length, width })
  (attempt.pattern, attempt.layout.count())
}

test "two straight rows of three and a turned row of four make ten" {
  expect counts(396, 286)[..3] == [9, 8, 10]
  expect chosen(396, 286) == (:two_blocks, 10)
}

test "cases may reach the very edge, but not a millimeter past it" {
  expect chosen(400, 300).1 == 10
  expect chosen(401, 300).1 == 8
}

test "a pinwheel is chosen where it holds more than any rows" {
  floor = Footprint { length: 1000, width: 1000 }
  attempt = choose(floor, Footprint { length: 600, width: 400 })
  expect (attempt.pattern, attempt.layout.count()) == (:pinwheel, 4)
}

test "a tie goes to the simpler pattern" {
  expect chosen(300, 300) == (:straight, 12)
  expect chosen(500, 400) == (:turned, 6)
}

test "a mixed pattern isn't tried unless each of its blocks holds something" {
  expect counts(1100, 900) == [1, 0, none, none]
  expect chosen(1300, 1300).1 == 0
}

test "no straight cut of the pallet, at any millimeter, beats the choice" (
  length: CaseSide,
  width: CaseSide,
) {
  best = chosen(length, width).1
  for x in 0..=1200 {
    expect (x / length) * (1000 / width) + ((1200 - x) / width) * (1000 / length) <= best
  }

  for y in 0..=1000 {
    expect (1200 / length) * (y / width) + (1200 / width) * ((1000 - y) / length) <= best
  }
}

test "it doesn't matter which side of a case is called its length" (
  length: CaseSide,
  width: CaseSide,
) {
  expect chosen(length, width).1 == chosen(width, length).1
}
