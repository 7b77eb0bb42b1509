fn winning_size(side: Side, size: Int, stake: Stake) -> Int? {
  from = shipment.plan(Resize(side, size), Terms {})
  Staircase(side, Terms {}).nearest_win(from, stake)?.resize.size
}

test "a deeper carton loses rows, and a shallower one grows taller and loses layers" {
  cliffs = Staircase(:depth, Terms {}).cliffs()

  // A case is 6 × depth + 10 wide, which passes 250, 300 and 333 mm at these sizes.
  rows = cliffs.filter(cliff => cliff.stake == :row)
  expect rows.map(cliff => (cliff.kept_at, cliff.lost_at)) == [(40, 41), (48, 49), (53, 54)]

  // A case is 12,880 / depth + 10 tall, and 2,050 mm takes six of 341, seven of 292, eight of 256
  // or nine of 227.
  layers = cliffs.filter(cliff => cliff.stake == :layer)
  expect layers.map(cliff => (cliff.kept_at, cliff.lost_at))
    == [(39, 38), (46, 45), (53, 52), (60, 59)]
}

test "the nearest win may lie in either direction" {
  expect winning_size(:depth, 51, :row) == 48
  expect winning_size(:depth, 42, :layer) == 46
  expect winning_size(:depth, 50, :truck) == 48
  expect winning_size(:depth, 51, :truck) == 53
}

test "two steps down, the nearer row is won back first" {
  expect winning_size(:depth, 58, :row) == 53
}

test "the whole way back is to the nearest size that's as good as today's" {
  stairs = Staircase(:depth, Terms {})
  for (from, stake, size) in [
    (58, Stake.row, 48),
    (58, Stake.truck, 53),
    (36, Stake.layer, 46),
    (51, Stake.truck, 53),
    (43, Stake.truck, 46),
  ] {
    expect stairs.nearest_match(stairs.steps[from - 36], stairs.steps[46 - 36], stake)?.resize.size
      == size
  }
}

test "a tie goes to the size that's closer to today's" {
  // Both 40 mm and 46 mm save a truck.
  expect winning_size(:depth, 43, :truck) == 46
}

test "from today's size, a tie goes to the larger" {
  stairs = Staircase(:width, Terms { height_limit: 2210 })
  expect [190, 193, 196].map(size => stairs.steps[size - 160].trucks()) == [5, 4, 5]
  expect stairs.nearest_loss(stairs.steps[193 - 160], :truck)?.resize.size == 196
}

test "there's nothing to win at the top of the stairs" {
  expect winning_size(:depth, 36, :row) is none
  expect winning_size(:depth, 62, :layer) is none
  expect winning_size(:depth, 46, :truck) is none
}

test "sizes that need the same trucks are joined into stretches" {
  stretches = Staircase(:depth, Terms {}).stretches()
  expect stretches.map(stretch => stretch.first) == [36, 39, 41, 46, 49, 53, 54, 60]
  expect stretches.map(stretch => stretch.last) == [38, 40, 45, 48, 52, 53, 59, 62]
  expect stretches.map(stretch => stretch.trucks) == [5, 4, 5, 4, 5, 4, 6, 5]
}

test "a tread runs from one change of level to the next, or to the end of the chart" {
  stairs = Staircase(:depth, Terms {})
  expect [36, 46, 48, 53, 62].map(size => stairs.tread_under(size))
    == [(36, 38), (46, 48), (46, 48), (53, 53), (60, 62)]
}

test "of two top steps, the nearer is chosen" {
  stairs = Staircase(:depth, Terms {})
  expect [44, 48].map(size => stairs.nearest_peak(stairs.steps[size - 36]).resize.size) == [40, 53]
}

test "there's a cliff just where a count drops, under any terms" (side: Side, terms: Terms) {
  stairs = Staircase(side, terms)
  cliffs = stairs.cliffs()
  for i in 1..stairs.steps.size {
    for (from, to) in [
      (stairs.steps[i - 1], stairs.steps[i]),
      (stairs.steps[i], stairs.steps[i - 1]),
    ] {
      (kept_at, lost_at) = (from.resize.size, to.resize.size)
      expect cliffs.has(Cliff { stake: :row, kept_at, lost_at })
        == (to.cases_per_layer.count < from.cases_per_layer.count)
      expect cliffs.has(Cliff { stake: :layer, kept_at, lost_at })
        == (to.layers.count < from.layers.count)
    }
  }
}

// A plain model of the advice, which walks outward from `size` a millimeter at a time. `scores` has
// a number for each size, where more is better, and `direction` is 1 for a win or -1 for a loss.
fn first_met(side: Side, size: Int, scores: [Int], direction: Int) -> Int? {
  for reach in 1..scores.size {
    toward_today = if size > Product.ours.size_today(side) { -reach } else { reach }
    for other in [size + toward_today, size - toward_today] {
      score_there = scores.get(other - side.our_smallest) else continue
      if (score_there - scores[size - side.our_smallest]) * direction > 0 { return other }
    }
  }

  none
}

test "the nearest win and loss are the first that a walk outward meets" (side: Side, terms: Terms) {
  stairs = Staircase(side, terms)
  plans = List.filled_by(
    stairs.steps.size,
    i => shipment.plan(Resize(side, side.our_smallest + i), terms),
  )
  expect stairs.steps == plans
  for (stake, scores) in [
    (Stake.row, plans.map(plan => plan.cases_per_layer.count)),
    (Stake.layer, plans.map(plan => plan.layers.count)),
    (Stake.truck, plans.map(plan => -plan.trucks())),
  ] {
    for plan in plans {
      size = plan.resize.size
      expect stairs.nearest_win(plan, stake)?.resize.size == first_met(side, size, scores, 1)
      expect stairs.nearest_loss(plan, stake)?.resize.size == first_met(side, size, scores, -1)
    }
  }
}
