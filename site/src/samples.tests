// A spread of shipments for the page tests to look at.
import test_tabs { BrowserTab }
import ./reader { open_page }
import ./reading { Chapter }
import ./rules/carton { Product, Side }
import ./rules/own_box { OwnBox }
import ./rules/shipment { Shipment, Terms }
import ./rules/staircase { Staircase }
import ./words

// One chart: a box, the side that's dragged, and the terms.
pub data Sample { side: Side, terms: Terms, product: Product = :ours }

const ours: List<Sample> = [
  Sample { side: :width, terms: Terms {} },
  Sample { side: :width, terms: Terms { pack: :eight, cereal: :granola, order: 10_000 } },
  Sample {
    side: :depth,
    terms: Terms { pack: :eight, pallet: :euro, height_limit: 2600, order: 30_000 },
  },
  Sample {
    side: :depth,
    terms: Terms { pack: :sixteen, pallet: :euro, height_limit: 1600, order: 150_000 },
  },
  Sample { side: :height, terms: Terms { cereal: :muesli, pallet: :american, order: 50_000 } },
  Sample { side: :depth, terms: Terms { cereal: :granola, order: 39_000 } },
]

// It has so few pieces that no picture of it is stamped.
const wide_oats = Sample {
  side: :width,
  terms: Terms { order: 20_000 },
  product: :own(OwnBox {
    name: "Oats",
    width: 240,
    depth: 72,
    height: 295,
    grams: 540,
    across: 2,
    deep: 6,
  }),
}

// It's too heavy for a whole layer at some sizes, and has too many pieces on its trucks.
const heavy_rice = Sample {
  side: :width,
  terms: Terms { weight_limit: 250, order: 10_000 },
  product: :own(OwnBox {
    name: "Rice",
    width: 160,
    depth: 55,
    height: 230,
    grams: 1900,
    across: 2,
    deep: 6,
  }),
}

// These have the most cartons in a case, and the smallest case.
const brim_full = Sample {
  side: :depth,
  terms: Terms { pallet: :euro },
  product: :own(OwnBox {
    name: "Brim",
    width: 140,
    depth: 49,
    height: 150,
    grams: 500,
    across: 4,
    deep: 12,
  }),
}

const small_tea = Sample {
  side: :height,
  terms: Terms { pallet: :american, order: 150_000 },
  product: :own(OwnBox {
    name: "Tea",
    width: 140,
    depth: 70,
    height: 150,
    grams: 100,
    across: 1,
    deep: 2,
  }),
}

pub const every_kind: List<Sample> = ours + [wide_oats, heavy_rice, brim_full, small_tea]

// A test that measures each piece needs them all drawn. repeats.tests has the crowded pictures.
pub const with_drawn_stacks: List<Sample> = ours + [wide_oats, heavy_rice]
pub const with_drawn_trucks: List<Sample> = ours + [wide_oats]

// Both ends of the chart, and the last size before each cliff, where the fit is tightest.
fn Sample.tight_fits(self) -> List<Shipment> {
  stairs = Staircase(@side, @terms, product: @product)
  sizes = stairs.cliffs().map(cliff => cliff.kept_at) + [stairs.smallest(), stairs.largest()]
  stairs.steps.filter(step => sizes.has(step.resize.size))
}

test "the samples have every pattern, every limit, a rider, and pallets that lie both ways" {
  plans = ours.flat_map(sample => sample.tight_fits())
  expect Set.of(plans.map(plan => plan.pattern)).size == 5
  expect Set.of(plans.map(plan => plan.layers.limits)).size == 3
  expect Set.of(plans.flat_map(plan => plan.pallets_per_truck.limits)).size == 2
  expect plans.any(plan => plan.has_rider())
  expect Set.of(plans.map(plan => plan.trailer.spots()[0].is_turned)).size == 2
}

test "the heavy sample has layers that are limited by floor space, by weight and by both" {
  plans = heavy_rice.tight_fits()
  expect Set.of(plans.map(plan => plan.cases_per_layer.limits)).size == 3
}

pub fn link_to(side: Side, terms: Terms) -> Text {
  Terms { pack, cereal, pallet, height_limit, weight_limit, order, trip } = terms
  "/?side={side.name}&case={pack.name}&cereal={cereal.name}&pallet={pallet.name}&ceiling={height_limit}&maxkg={weight_limit}&order={order}&trip={trip}"
}

fn link_part(product: Product) -> Text {
  :own(box) = product else return ""
  "&name={box.name}&box={box.width}x{box.depth}x{box.height}&grams={box.grams}&pack={box.across}x{box.deep}"
}

// Opens each sample on a chapter, and drags it to each of its tight fits in turn.
pub fn show(samples: [Sample], chapter: Chapter, look: fn(BrowserTab, Shipment)) {
  sample = samples[each(0..samples.size)]
  tab = open_page(link_to(sample.side, sample.terms) + link_part(sample.product), chapter: chapter)
  for plan in sample.tight_fits() {
    tab.type("{words.capitalized(sample.side.name)} in millimeters", "{plan.resize.size}")
    look(tab, plan)
  }
}

pub const oat_crunch = "/?name=Oat%20Crunch&box=196x72x295&grams=540&pack=2x6"

pub const small_oats =
  "/?name=Oats&box=160x55x230&grams=1050&pack=2x5&pallet=euro&order=83400&trip=950"

// A layer has places for 21 of these cases, and this pallet bears 9.
pub const salt = "/?name=Salt&box=100x40x150&grams=2000&pack=3x4&maxkg=250"

// These have the most cases and the most trucks.
pub const tea = "/?name=Tea&box=140x70x150&grams=100&pack=1x2&pallet=american&ceiling=2600"
pub const big = "/?name=Big&box=300x120x400&grams=200&pack=1x3&pallet=euro&ceiling=1600&order=150000&side=height&size=480"
