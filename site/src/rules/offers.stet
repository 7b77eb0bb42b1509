// The smallest changes to today's box, on any side, that add or save trucks.
must not panic

import ./carton { Product, Resize, Side }
import ./shipment { Shipment, Terms, plan }
import ./staircase { Staircase }

pub data Offers { adding: Shipment?, saving: Shipment? }

pub fn find(product: Product, terms: Terms) -> Offers {
  spec today = plan(Resize.unchanged(:width, product: product), terms).trucks()

  // An offer is the plan for a size on a chart, and does what it says.
  claim if result.adding is some(offer) {
    is_planned(offer, product, terms) and offer.trucks() > today
  }

  claim if result.saving is some(offer) {
    is_planned(offer, product, terms) and offer.trucks() < today
  }

  // If any size on any chart would do, there's an offer, and it's no larger a change.
  claim every other: Resize {
    if other.product == product and plan(other, terms).trucks() > today {
      result.adding is some(offer) and comes_first(offer.resize, other)
    }
  }

  claim every other: Resize {
    if other.product == product and plan(other, terms).trucks() < today {
      result.saving is some(offer) and comes_first(offer.resize, other)
    }
  }

  usual = plan(Resize.unchanged(:width, product: product), terms).trucks()
  steps = Side.all.flat_map(side => Staircase(side, terms, product: product).steps)
  Offers {
    adding: smallest(steps.filter(step => step.trucks() > usual)),
    saving: smallest(steps.filter(step => step.trucks() < usual)),
  }
}

fn smallest(steps: [Shipment]) -> Shipment? {
  steps.min_by(step => (step.resize.change().abs(), Int(step.resize.side), -step.resize.size))
}

spec fn is_planned(offer: Shipment, product: Product, terms: Terms) -> Bool {
  offer.resize.product == product and offer == plan(offer.resize, terms)
}

// Ties go to width, then depth, then height, and then to the larger size.
spec fn comes_first(chosen: Resize, other: Resize) -> Bool {
  (a, b) = (tenths_changed(chosen), tenths_changed(other))
  if a != b {
    a < b
  } else if chosen.side != other.side {
    chosen.side == :width or other.side == :height
  } else {
    chosen.size >= other.size
  }
}

spec fn tenths_changed(resize: Resize) -> Int {
  (10 * resize.size - resize.product.today().along(resize.side)).abs()
}
