// Each flag's number and room, for cliffs that are given as the sizes that keep and lose a row.
fn rooms(size: Int, cliffs: [(Int, Int)]) -> List<(Int, Int)> {
  hoist(
    cliffs.map(((kept_at, lost_at)) => Cliff { stake: :row, kept_at, lost_at }),
    Resize(:width, size),
  ).map(flag => (flag.cliff.lost_at, flag.room))
}

test "the flag that's nearer the reader has the whole chart, and the other has the gap" {
  expect rooms(193, [(195, 196), (197, 198)]) == [(196, 142), (198, 4)]
  expect rooms(205, [(195, 196), (197, 198)]) == [(198, 142), (196, 4)]
}

test "between two numbers, the nearer pole wins" {
  expect rooms(197, [(195, 196), (197, 198)])[0].0 == 198
}

test "flags that face each other have half the gap, and back to back they have room to spare" {
  expect rooms(170, [(179, 180), (185, 184)])[1] == (184, 5)
  expect rooms(170, [(181, 180), (181, 182)])[1] == (182, 44)
}

test "a number that doesn't show takes no room from the next" {
  expect rooms(170, [(179, 180), (181, 182), (183, 184)])[1..] == [(182, 4), (184, 8)]
}

test "a number that's pushed back from the end of the chart crowds the one before" {
  expect rooms(230, [(219, 220), (229, 230)])[1] == (220, 11)
}

test "a line may have no flags" { expect rooms(193, []).is_empty() }
