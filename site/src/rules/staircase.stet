// Every size that one side of the carton could be, and the steps between them.
import ./carton { Resize, Side }
import ./shipment { Shipment, Terms }

// What a change of size can win or lose: a row of cases, a layer on the pallet, or a truck saved.
pub type Stake = row | layer | truck

pub fn is_better(a: Shipment, b: Shipment, stake: Stake) -> Bool {
  match stake {
    :row => a.layer.count() > b.layer.count()
    :layer => a.layers.count > b.layers.count
    :truck => a.trucks() < b.trucks()
  }
}

// There's a step for each millimeter, from the smallest size to the largest.
pub type Staircase { pub readonly side: Side, pub readonly steps: List<Shipment> }
  claim @steps.size == @side.largest - @side.smallest + 1
  claim every i, step in @steps {
    step.resize.side == @side and step.resize.size == @side.smallest + i
  }

pub fn Staircase.new(side: Side, terms: Terms) -> Staircase {
  claim result.side == side and (every step in result.steps { step.terms == terms })

  var steps = List<Shipment>()
  for size in side.smallest..=side.largest { steps.push(shipment.plan(Resize(side, size), terms)) }

  Staircase { side, steps }
}

pub fn Staircase.nearest_win(self, from: Shipment, stake: Stake) -> Shipment? {
  claim (result is none) == (every step in @steps { not is_better(step, from, stake) })
  claim if result is some(win) { @steps.has(win) and is_better(win, from, stake) }
  claim if result is some(win) {
    every step in @steps {
      if is_better(step, from, stake) { distance(win, from) <= distance(step, from) }
    }
  }

  nearest(@steps.filter(step => is_better(step, from, stake)), from)
}

pub fn Staircase.nearest_loss(self, from: Shipment, stake: Stake) -> Shipment? {
  claim (result is none) == (every step in @steps { not is_better(from, step, stake) })
  claim if result is some(loss) { @steps.has(loss) and is_better(from, loss, stake) }
  claim if result is some(loss) {
    every step in @steps {
      if is_better(from, step, stake) { distance(loss, from) <= distance(step, from) }
    }
  }

  nearest(@steps.filter(step => is_better(from, step, stake)), from)
}

// The nearest size that puts the most cases on a pallet.
pub fn Staircase.nearest_peak(self, from: Shipment) -> Shipment {
  most = @steps.map(step => step.cases_per_pallet()).max()
  nearest(@steps.filter(step => most == step.cases_per_pallet()), from)
    else panic("a staircase has steps")
}

// Of two sizes that are equally near, this picks the one that's closer to today's, or else the
// larger.
fn nearest(steps: [Shipment], from: Shipment) -> Shipment? {
  steps.min_by(step => (distance(step, from), step.resize.change().abs(), -step.resize.size))
}

fn distance(a: Shipment, b: Shipment) -> Int { (a.resize.size - b.resize.size).abs() }

// A row or a layer that fits at one size, and is gone a millimeter above or below it.
pub data Cliff { stake: Stake, kept_at: Int, lost_at: Int }

pub fn Staircase.cliffs(self) -> List<Cliff> {
  var cliffs = List<Cliff>()
  for i in 1..@steps.size {
    (smaller, larger) = (@steps[i - 1], @steps[i])
    (below, above) = (smaller.resize.size, larger.resize.size)
    for stake in [Stake.row, Stake.layer] {
      if is_better(smaller, larger, stake) {
        cliffs.push(Cliff { stake, kept_at: below, lost_at: above })
      }

      if is_better(larger, smaller, stake) {
        cliffs.push(Cliff { stake, kept_at: above, lost_at: below })
      }
    }
  }

  cliffs
}

// The smallest and largest sizes that can be reached from `size` without crossing a cliff.
pub fn Staircase.tread_under(self, size: Int) -> (Int, Int) {
  starts = @cliffs().map(cliff => max(cliff.kept_at, cliff.lost_at))
  next_start = starts.first_where(start => start > size) else (@side.largest + 1)
  (starts.last_where(start => start <= size) else @side.smallest, next_start - 1)
}

// A run of sizes that all need the same number of trucks.
pub data Stretch { first: Int, last: Int, trucks: Int }

pub fn Staircase.stretches(self) -> List<Stretch> {
  var stretches = List<Stretch>()
  for step in @steps {
    (size, trucks) = (step.resize.size, step.trucks())
    if stretches.last()?.trucks == trucks {
      stretches[stretches.size - 1].last = size
    } else {
      stretches.push(Stretch { first: size, last: size, trucks })
    }
  }

  stretches
}
