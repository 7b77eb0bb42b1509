// Every size that one side of the carton could be, and the steps between them.
must not panic

import ./carton { Product, Resize, Side }
import ./shipment { Shipment, Terms }

// What a change of size can win or lose: a row of cases, a layer on the pallet, or a truck saved.
pub type Stake = row | layer | truck

pub fn is_better(a: Shipment, b: Shipment, stake: Stake) -> Bool {
  claim result == (score(a, stake) > score(b, stake))

  match stake {
    :row => a.cases_per_layer.count > b.cases_per_layer.count
    :layer => a.layers.count > b.layers.count
    :truck => a.trucks() < b.trucks()
  }
}

// What a reader gives up by going from one shipment to another.
pub fn costs(from: Shipment, to: Shipment) -> List<Stake> {
  claim every stake: Stake { result.has(stake) == (score(to, stake) < score(from, stake)) }

  Stake.all.filter(stake => is_better(from, to, stake))
}

// There's a step for each millimeter, from the smallest size to the largest.
pub type Staircase {
  pub readonly product: Product,
  pub readonly side: Side,
  pub readonly steps: List<Shipment>,
}
  claim @steps.size == @product.largest(@side) - @product.smallest(@side) + 1
  claim every i, step in @steps {
    step.resize.product == @product
      and step.resize.side == @side
      and step.resize.size == @product.smallest(@side) + i
  }

pub fn Staircase.new(side: Side, terms: Terms, product: Product = :ours) -> Staircase {
  claim result.product == product
    and result.side == side
    and (every step in result.steps { step.terms == terms })
  claim every i, step in result.steps {
    step == shipment.plan(Resize(side, product.smallest(side) + i, product: product), terms)
  }

  var steps = List<Shipment>()
  for size in product.smallest(side)..=product.largest(side) {
    steps.push(shipment.plan(Resize(side, size, product: product), terms))
  }

  Staircase { product, side, steps }
}

pub fn Staircase.smallest(self) -> Int { @product.smallest(@side) }
pub fn Staircase.largest(self) -> Int { @product.largest(@side) }

pub fn Staircase.nearest_win(self, from: Shipment, stake: Stake) -> Shipment? {
  claim (result is none) == (every step in @steps { score(step, stake) <= score(from, stake) })
  claim if result is some(win) { @steps.has(win) and score(win, stake) > score(from, stake) }
  claim if result is some(win) {
    every step in @steps {
      if score(step, stake) > score(from, stake) { is_first_choice(win, step, from) }
    }
  }

  nearest(@steps.filter(step => is_better(step, from, stake)), from)
}

// The nearest size that's at least as good as `goal` in this one thing.
pub fn Staircase.nearest_match(self, from: Shipment, goal: Shipment, stake: Stake) -> Shipment? {
  claim (result is none) == (every step in @steps { score(step, stake) < score(goal, stake) })
  claim if result is some(found) {
    @steps.has(found) and score(found, stake) >= score(goal, stake)
  }

  claim if result is some(found) {
    every step in @steps {
      if score(step, stake) >= score(goal, stake) { is_first_choice(found, step, from) }
    }
  }

  nearest(@steps.filter(step => not is_better(goal, step, stake)), from)
}

pub fn Staircase.nearest_loss(self, from: Shipment, stake: Stake) -> Shipment? {
  claim (result is none) == (every step in @steps { score(step, stake) >= score(from, stake) })
  claim if result is some(loss) { @steps.has(loss) and score(loss, stake) < score(from, stake) }
  claim if result is some(loss) {
    every step in @steps {
      if score(step, stake) < score(from, stake) { is_first_choice(loss, step, from) }
    }
  }

  nearest(@steps.filter(step => is_better(from, step, stake)), from)
}

// The nearest size that puts the most cases on a pallet.
pub fn Staircase.nearest_peak(self, from: Shipment) -> Shipment {
  claim @steps.has(result)
  claim every step in @steps { step.cases_per_pallet() <= result.cases_per_pallet() }
  claim every step in @steps {
    if step.cases_per_pallet() == result.cases_per_pallet() { is_first_choice(result, step, from) }
  }

  most = @steps.map(step => step.cases_per_pallet()).max()
  nearest(@steps.filter(step => most == step.cases_per_pallet()), from)
    else panic("a staircase has steps")
}

// Of two sizes that are equally near, this picks the one that's closer to today's, or else the
// larger.
fn nearest(steps: [Shipment], from: Shipment) -> Shipment? {
  claim (result is none) == steps.is_empty()
  claim if result is some(found) {
    steps.has(found) and (every step in steps { is_first_choice(found, step, from) })
  }

  steps.min_by(step => (distance(step, from), step.resize.change().abs(), -step.resize.size))
}

fn distance(a: Shipment, b: Shipment) -> Int { (a.resize.size - b.resize.size).abs() }

// The claims judge by these two, which mustn't call `is_better` or `distance`. A higher score wins.
spec fn score(plan: Shipment, stake: Stake) -> Int {
  match stake {
    :row => plan.cases_per_layer.count
    :layer => plan.layers.count
    :truck => -plan.trucks()
  }
}

// A reader at `from` should be sent to `chosen` rather than to `other`, unless they're the same.
spec fn is_first_choice(chosen: Shipment, other: Shipment, from: Shipment) -> Bool {
  (a, b, here) = (chosen.resize.size, other.resize.size, from.resize.size)
  (a_change, b_change) = (a - chosen.resize.size_today(), b - other.resize.size_today())
  if (a - here).abs() != (b - here).abs() {
    (a - here).abs() < (b - here).abs()
  } else if a_change.abs() != b_change.abs() {
    a_change.abs() < b_change.abs()
  } else {
    a >= b
  }
}

// A row or a layer that fits at one size, and is gone a millimeter above or below it.
pub data Cliff { stake: Stake, kept_at: Int, lost_at: Int }

pub fn Staircase.cliffs(self) -> List<Cliff> {
  // There's one flag wherever a millimeter loses a row or a layer, and none anywhere else.
  claim every cliff: Cliff { result.has(cliff) == @has_cliff(cliff) }

  claim are_distinct(result)

  var cliffs = List<Cliff>()
  for i in 1..@steps.size {
    // The cliffs so far are just those to the left of this step.
    invariant every cliff in cliffs { edge(cliff) < @smallest() + i and @has_cliff(cliff) }
    invariant every cliff: Cliff {
      if @has_cliff(cliff) and edge(cliff) < @smallest() + i { cliffs.has(cliff) }
    }

    cliffs.append(@cliffs_before(i))
  }

  cliffs
}

// The cliffs between one step and the one before it.
fn Staircase.cliffs_before(self, i: Int) -> List<Cliff> {
  require 1 <= i < @steps.size
  claim every cliff in result { edge(cliff) == @smallest() + i and @has_cliff(cliff) }
  claim every cliff: Cliff {
    if @has_cliff(cliff) and edge(cliff) == @smallest() + i { result.has(cliff) }
  }

  claim are_distinct(result)

  (smaller, larger) = (@steps[i - 1], @steps[i])
  cliff_between(smaller, larger, :row) + cliff_between(smaller, larger, :layer)
}

fn cliff_between(a: Shipment, b: Shipment, stake: Stake) -> List<Cliff> {
  if is_better(a, b, stake) {
    [Cliff { stake, kept_at: a.resize.size, lost_at: b.resize.size }]
  } else if is_better(b, a, stake) {
    [Cliff { stake, kept_at: b.resize.size, lost_at: a.resize.size }]
  } else {
    []
  }
}

spec fn are_distinct(cliffs: [Cliff]) -> Bool {
  every j in 0..cliffs.size {
    every i in 0..j { cliffs[i] != cliffs[j] }
  }
}

spec fn Staircase.step_at(self, size: Int) -> Shipment { @steps[size - @smallest()] }

spec fn Staircase.has_cliff(self, cliff: Cliff) -> Bool {
  cliff.stake != :truck
    and @smallest() <= cliff.kept_at <= @largest()
    and @smallest() <= cliff.lost_at <= @largest()
    and (cliff.kept_at - cliff.lost_at).abs() == 1
    and score(@step_at(cliff.lost_at), cliff.stake) < score(@step_at(cliff.kept_at), cliff.stake)
}

spec fn edge(cliff: Cliff) -> Int { max(cliff.kept_at, cliff.lost_at) }

// The two ends of the level step that `size` stands on. It may cross a cliff, where a layer makes
// up for a row.
pub fn Staircase.tread_under(self, size: Int) -> (Int, Int) {
  require @smallest() <= size <= @largest()
  spec first = result.0
  spec last = result.1
  claim @smallest() <= first <= size <= last <= @largest()
  claim every other in first..=last { @are_level(other, size) }
  claim first == @smallest() or not @are_level(first - 1, size)
  claim last == @largest() or not @are_level(last + 1, size)

  var low = size - @smallest(), high = size - @smallest()
  cases = @steps[low].cases_per_pallet()
  while low > 0 and @steps[low - 1].cases_per_pallet() == cases { low -= 1 }
  while high + 1 < @steps.size and @steps[high + 1].cases_per_pallet() == cases { high += 1 }

  prove every i in low..=high { @steps[i].cases_per_pallet() == cases }
  (@smallest() + low, @smallest() + high)
}

// The chart draws these two sizes at the same height.
spec fn Staircase.are_level(self, a: Int, b: Int) -> Bool {
  @step_at(a).cases_per_pallet() == @step_at(b).cases_per_pallet()
}

// A run of sizes that all need the same number of trucks.
pub data Stretch { first: Int, last: Int, trucks: Int }

pub fn Staircase.stretches(self) -> List<Stretch> {
  // They cover the chart from end to end, and each differs from the one before.
  claim result.first()?.first == @smallest() and result.last()?.last == @largest()
  claim are_joined(result)
  claim every stretch in result { @has_stretch(stretch) }

  var stretches = List<Stretch>()
  for done, step in @steps {
    invariant if done > 0 {
      stretches[0].first == @smallest()
        and stretches[stretches.size - 1].last == @smallest() + done - 1
    }

    (size, trucks) = (step.resize.size, step.trucks())
    if stretches.last()?.trucks == trucks {
      stretches[stretches.size - 1].last = size
    } else {
      stretches.push(Stretch { first: size, last: size, trucks })
    }
  }

  stretches
}

spec fn are_joined(stretches: [Stretch]) -> Bool {
  every i in 1..stretches.size {
    stretches[i].first == stretches[i - 1].last + 1
      and stretches[i].trucks != stretches[i - 1].trucks
  }
}

spec fn Staircase.has_stretch(self, stretch: Stretch) -> Bool {
  @smallest() <= stretch.first <= stretch.last <= @largest()
    and (every size in stretch.first..=stretch.last { @step_at(size).trucks() == stretch.trucks })
}
