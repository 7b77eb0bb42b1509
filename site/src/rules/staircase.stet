// Every size that one side of the carton could be, and the steps between them.
must not panic

import ./carton { Resize, Side }
import ./shipment { Shipment, Terms }

// What a change of size can win or lose: a row of cases, a layer on the pallet, or a truck saved.
pub type Stake = row | layer | truck

pub fn is_better(a: Shipment, b: Shipment, stake: Stake) -> Bool {
  claim result == (score(a, stake) > score(b, stake))

  match stake {
    :row => a.layer.count() > b.layer.count()
    :layer => a.layers.count > b.layers.count
    :truck => a.trucks() < b.trucks()
  }
}

// There's a step for each millimeter, from the smallest size to the largest.
pub type Staircase { pub readonly side: Side, pub readonly steps: List<Shipment> }
  claim @steps.size == @side.largest - @side.smallest + 1
  claim every i, step in @steps {
    step.resize.side == @side and step.resize.size == @side.smallest + i
  }

pub fn Staircase.new(side: Side, terms: Terms) -> Staircase {
  claim result.side == side and (every step in result.steps { step.terms == terms })
  claim every i, step in result.steps {
    step == shipment.plan(Resize(side, side.smallest + i), terms)
  }

  var steps = List<Shipment>()
  for size in side.smallest..=side.largest { steps.push(shipment.plan(Resize(side, size), terms)) }

  Staircase { side, steps }
}

pub fn Staircase.nearest_win(self, from: Shipment, stake: Stake) -> Shipment? {
  claim (result is none) == (every step in @steps { score(step, stake) <= score(from, stake) })
  claim if result is some(win) { @steps.has(win) and score(win, stake) > score(from, stake) }
  claim if result is some(win) {
    every step in @steps {
      if score(step, stake) > score(from, stake) { is_first_choice(win, step, from) }
    }
  }

  nearest(@steps.filter(step => is_better(step, from, stake)), from)
}

pub fn Staircase.nearest_loss(self, from: Shipment, stake: Stake) -> Shipment? {
  claim (result is none) == (every step in @steps { score(step, stake) >= score(from, stake) })
  claim if result is some(loss) { @steps.has(loss) and score(loss, stake) < score(from, stake) }
  claim if result is some(loss) {
    every step in @steps {
      if score(step, stake) < score(from, stake) { is_first_choice(loss, step, from) }
    }
  }

  nearest(@steps.filter(step => is_better(from, step, stake)), from)
}

// The nearest size that puts the most cases on a pallet.
pub fn Staircase.nearest_peak(self, from: Shipment) -> Shipment {
  claim @steps.has(result)
  claim every step in @steps { step.cases_per_pallet() <= result.cases_per_pallet() }
  claim every step in @steps {
    if step.cases_per_pallet() == result.cases_per_pallet() { is_first_choice(result, step, from) }
  }

  most = @steps.map(step => step.cases_per_pallet()).max()
  nearest(@steps.filter(step => most == step.cases_per_pallet()), from)
    else panic("a staircase has steps")
}

// Of two sizes that are equally near, this picks the one that's closer to today's, or else the
// larger.
fn nearest(steps: [Shipment], from: Shipment) -> Shipment? {
  claim (result is none) == steps.is_empty()
  claim if result is some(found) {
    steps.has(found) and (every step in steps { is_first_choice(found, step, from) })
  }

  steps.min_by(step => (distance(step, from), step.resize.change().abs(), -step.resize.size))
}

fn distance(a: Shipment, b: Shipment) -> Int { (a.resize.size - b.resize.size).abs() }

// The claims judge by these two, so they mustn't call `is_better` or `distance`.
spec fn score(plan: Shipment, stake: Stake) -> Int {
  match stake {
    :row => plan.layer.count()
    :layer => plan.layers.count
    :truck => -plan.trucks()
  }
}

// A reader at `from` should be sent to `chosen` rather than to `other`, unless they're the same.
spec fn is_first_choice(chosen: Shipment, other: Shipment, from: Shipment) -> Bool {
  (a, b, here) = (chosen.resize.size, other.resize.size, from.resize.size)
  (a_change, b_change) = (a - chosen.resize.side.size_today(), b - other.resize.side.size_today())
  if (a - here).abs() != (b - here).abs() {
    (a - here).abs() < (b - here).abs()
  } else if a_change.abs() != b_change.abs() {
    a_change.abs() < b_change.abs()
  } else {
    a >= b
  }
}

// A row or a layer that fits at one size, and is gone a millimeter above or below it.
pub data Cliff { stake: Stake, kept_at: Int, lost_at: Int }

pub fn Staircase.cliffs(self) -> List<Cliff> {
  var cliffs = List<Cliff>()
  for i in 1..@steps.size {
    (smaller, larger) = (@steps[i - 1], @steps[i])
    (below, above) = (smaller.resize.size, larger.resize.size)
    for stake in [Stake.row, Stake.layer] {
      if is_better(smaller, larger, stake) {
        cliffs.push(Cliff { stake, kept_at: below, lost_at: above })
      }

      if is_better(larger, smaller, stake) {
        cliffs.push(Cliff { stake, kept_at: above, lost_at: below })
      }
    }
  }

  cliffs
}

// The smallest and largest sizes that can be reached from `size` without crossing a cliff.
pub fn Staircase.tread_under(self, size: Int) -> (Int, Int) {
  starts = @cliffs().map(cliff => max(cliff.kept_at, cliff.lost_at))
  next_start = starts.first_where(start => start > size) else (@side.largest + 1)
  (starts.last_where(start => start <= size) else @side.smallest, next_start - 1)
}

// A run of sizes that all need the same number of trucks.
pub data Stretch { first: Int, last: Int, trucks: Int }

pub fn Staircase.stretches(self) -> List<Stretch> {
  var stretches = List<Stretch>()
  for step in @steps {
    (size, trucks) = (step.resize.size, step.trucks())
    if stretches.last()?.trucks == trucks {
      stretches[stretches.size - 1].last = size
    } else {
      stretches.push(Stretch { first: size, last: size, trucks })
    }
  }

  stretches
}
