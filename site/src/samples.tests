// A spread of shipments for the page tests to look at.
import test_tabs { BrowserTab, css, open_tab }
import ./rules/carton { Product, Side }
import ./rules/own_box { OwnBox }
import ./rules/shipment { Shipment, Terms }
import ./rules/staircase { Staircase }
import ./words

const samples: List<(Side, Terms)> = [
  (:width, Terms {}),
  (:width, Terms { pack: :eight, cereal: :granola, order: 10_000 }),
  (:depth, Terms { pack: :eight, pallet: :euro, height_limit: 2600, order: 30_000 }),
  (:depth, Terms { pack: :sixteen, pallet: :euro, height_limit: 1600, order: 150_000 }),
  (:height, Terms { cereal: :muesli, pallet: :american, order: 50_000 }),
  (:depth, Terms { cereal: :granola, order: 39_000 }),
]

// The first of a client's boxes has so few pieces that no picture of it is stamped. The second is
// too heavy for a whole layer at some sizes, and has too many pieces on its trucks.
const own_samples: List<(Side, Terms, OwnBox)> = [
  (
    :width,
    Terms { order: 20_000 },
    OwnBox { name: "Oats", width: 240, depth: 72, height: 295, grams: 540, across: 2, deep: 6 },
  ),
  (
    :width,
    Terms { weight_limit: 250, order: 10_000 },
    OwnBox { name: "Rice", width: 160, depth: 55, height: 230, grams: 1900, across: 2, deep: 6 },
  ),
  (
    :depth,
    Terms { pallet: :euro },
    OwnBox { name: "Brim", width: 140, depth: 49, height: 150, grams: 500, across: 4, deep: 12 },
  ),
  (
    :height,
    Terms { pallet: :american, order: 150_000 },
    OwnBox { name: "Tea", width: 140, depth: 70, height: 150, grams: 100, across: 1, deep: 2 },
  ),
]

// Both ends of the chart, and the last size before each cliff, where the fit is tightest.
fn tight_fits(side: Side, terms: Terms, product: Product = :ours) -> List<Shipment> {
  stairs = Staircase(side, terms, product: product)
  sizes = stairs.cliffs().map(cliff => cliff.kept_at) + [stairs.smallest(), stairs.largest()]
  stairs.steps.filter(step => sizes.has(step.resize.size))
}

test "the samples have every pattern, every limit, a rider, and pallets that lie both ways" {
  plans = samples.flat_map(((side, terms)) => tight_fits(side, terms))
  expect Set.of(plans.map(plan => plan.pattern)).size == 5
  expect Set.of(plans.map(plan => plan.layers.limits)).size == 3
  expect Set.of(plans.flat_map(plan => plan.pallets_per_truck.limits)).size == 2
  expect plans.any(plan => plan.has_rider())
  expect Set.of(plans.map(plan => plan.trailer.spots()[0].is_turned)).size == 2
}

test "the heavy sample has layers that are limited by floor space, by weight and by both" {
  (side, terms, box) = own_samples[1]
  plans = tight_fits(side, terms, product: :own(box))
  expect Set.of(plans.map(plan => plan.cases_per_layer.limits)).size == 3
}

pub fn link_to(side: Side, terms: Terms) -> Text {
  Terms { pack, cereal, pallet, height_limit, weight_limit, order, trip } = terms
  "/?side={side.name}&case={pack.name}&cereal={cereal.name}&pallet={pallet.name}&ceiling={height_limit}&maxkg={weight_limit}&order={order}&trip={trip}"
}

fn link_part(product: Product) -> Text {
  :own(box) = product else return ""
  "&name={box.name}&box={box.width}x{box.depth}x{box.height}&grams={box.grams}&pack={box.across}x{box.deep}"
}

// Opens the page on a chapter with the camera at rest, and drags it to each shipment in turn. In
// the chapters whose pictures can be stamped, it leaves the crowded ones to repeats.tests.
pub fn show_samples(chapter: Str, look: fn(BrowserTab, Shipment)) {
  owns = match chapter {
    "carton" | "case" | "layer" => own_samples.size
    "truck" | "order" => 1
    else => 2
  }

  all = samples.map(((side, terms)) => (side, terms, Product.ours))
    + own_samples[..owns].map(((side, terms, box)) => (side, terms, Product.own(box)))
  (side, terms, product) = all[each(0..all.size)]
  tab = open_tab(link_to(side, terms) + link_part(product))
  tab.set_reduced_motion(true)
  tab.scroll_by(css("h1"), 0.0, tab.bounding_box(css("#{chapter}")).y)
  for plan in tight_fits(side, terms, product: product) {
    tab.type("{words.capitalized(side.name)} in millimeters", "{plan.resize.size}")
    look(tab, plan)
  }
}

pub const oat_crunch = "/?name=Oat%20Crunch&box=196x72x295&grams=540&pack=2x6"

pub const oats = "/?name=Oats&box=160x55x230&grams=1050&pack=2x5&pallet=euro&order=83400&trip=950"

// A layer has places for 21 of these cases, and this pallet bears 9.
pub const salt = "/?name=Salt&box=100x40x150&grams=2000&pack=3x4&maxkg=250"

// These have the most cases and the most trucks.
pub const tea = "/?name=Tea&box=140x70x150&grams=100&pack=1x2&pallet=american&ceiling=2600"
pub const big = "/?name=Big&box=300x120x400&grams=200&pack=1x3&pallet=euro&ceiling=1600&order=150000&side=height&size=480"
