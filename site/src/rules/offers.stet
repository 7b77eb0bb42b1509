// The smallest changes to today's box, on any side, that add or save trucks.
must not panic

import ./carton { Product, Resize, Side }
import ./shipment { Shipment, Terms, plan }
import ./staircase { Staircase }

pub data Offers { adding: Shipment?, saving: Shipment? }

pub fn find(product: Product, terms: Terms) -> Offers {
  spec today = plan(Resize.unchanged(:width, product: product), terms).trucks()

  // An offer is the plan for a size on a chart, and does what it says.
  claim if result.adding is some(offer) {
    is_planned(offer, product, terms) and offer.trucks() > today
  }

  claim if result.saving is some(offer) {
    is_planned(offer, product, terms) and offer.trucks() < today
  }

  // If any size on any chart would do, there's an offer, and it's no larger a change.
  claim every other: Resize {
    if other.product == product and plan(other, terms).trucks() > today {
      result.adding is some(offer) and comes_first(offer.resize, other)
    }
  }

  claim every other: Resize {
    if other.product == product and plan(other, terms).trucks() < today {
      result.saving is some(offer) and comes_first(offer.resize, other)
    }
  }

  usual = plan(Resize.unchanged(:width, product: product), terms).trucks()
  steps = charted(product, terms)
  Offers { adding: smallest(steps, usual, false), saving: smallest(steps, usual, true) }
}

// The steps of all three charts.
fn charted(product: Product, terms: Terms) -> List<Shipment> {
  claim every step in result { is_planned(step, product, terms) }
  claim every other: Resize {
    if other.product == product { has_plan(result, other, terms) }
  }

  steps_of(:width, product, terms)
    + steps_of(:depth, product, terms)
    + steps_of(:height, product, terms)
}

fn steps_of(side: Side, product: Product, terms: Terms) -> List<Shipment> {
  claim every step in result { is_planned(step, product, terms) }
  claim every other: Resize {
    if other.product == product and other.side == side { has_plan(result, other, terms) }
  }

  stairs = Staircase(side, terms, product: product)
  prove every other: Resize {
    if other.product == product and other.side == side {
      stairs.steps[other.size - product.smallest(side)] == plan(other, terms)
        and stairs.steps[other.size - product.smallest(side)].resize == other
    }
  }

  stairs.steps
}

fn smallest(steps: [Shipment], usual: Int, is_saving: Bool) -> Shipment? {
  claim if result is some(found) { steps.has(found) and would_do(found, usual, is_saving) }
  claim every step in steps {
    if would_do(step, usual, is_saving) {
      result is some(found) and comes_first(found.resize, step.resize)
    }
  }

  // Today's sizes are whole millimeters, so millimeters rank the changes just as tenths do.
  prove every step in steps {
    tenths_changed(step.resize) == 10 * step.resize.change().abs()
  }

  steps
    .filter(step => would_do(step, usual, is_saving))
    .min_by(step => (step.resize.change().abs(), Int(step.resize.side), -step.resize.size))
}

fn would_do(step: Shipment, usual: Int, is_saving: Bool) -> Bool {
  if is_saving { step.trucks() < usual } else { step.trucks() > usual }
}

spec fn has_plan(steps: [Shipment], resize: Resize, terms: Terms) -> Bool {
  any step in steps { step.resize == resize and step == plan(resize, terms) }
}

spec fn is_planned(offer: Shipment, product: Product, terms: Terms) -> Bool {
  offer.resize.product == product and offer == plan(offer.resize, terms)
}

// Ties go to width, then depth, then height, and then to the larger size.
spec fn comes_first(chosen: Resize, other: Resize) -> Bool {
  (a, b) = (tenths_changed(chosen), tenths_changed(other))
  if a != b {
    a < b
  } else if chosen.side != other.side {
    chosen.side == :width or other.side == :height
  } else {
    chosen.size >= other.size
  }
}

spec fn tenths_changed(resize: Resize) -> Int {
  (10 * resize.size - resize.product.today().along(resize.side)).abs()
}
