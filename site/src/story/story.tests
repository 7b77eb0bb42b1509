// Reads the story and the chart back under many settings. The proofs say that the rules' answers
// are right, and these say that the page shows those answers, each in its own place.
import test_tabs { BrowserTab, css }
import ../reader { all_counts }
import ../rules/carton { Resize }
import ../rules/shipment { Shipment }
import ../rules/staircase { Stake, Staircase }
import ../samples
import ../words

with test_tabs

fn expect_true_counts(tab: BrowserTab, plan: Shipment) {
  (cases, layers, pallets) =
    (plan.cases_per_layer.count, plan.layers.count, plan.pallets_per_truck.count)
  counts = [plan.packing().count(), cases, layers, pallets, plan.trucks()]
  expect tab.texts(all_counts)[1..] == counts.map(count => "{count}")
  expect tab.texts(css("#layer > p b"))[1] == "{cases} cases"
  expect tab.texts(css("#pallet > p b"))[..2]
    == [layers.with_noun("layer", "layers"), "{cases * layers} cases"]
  expect tab.texts(css("#truck > p b"))[0] == "{pallets} full pallets"
  expect tab.texts(css("#order > p b"))[..2]
    == ["{plan.cases().with_commas()} cases", "{plan.pallets()} pallets"]
  last_load = plan.loads()[plan.trucks() - 1]
  last_grams = last_load.size * 25_000 + last_load.sum() * plan.case.grams
  rider = ["{last_load.size} pallets", words.kg(last_grams).replace("\u{a0}", " ")]
  expect tab.texts(css("#rider b")) == if last_load.size > pallets { rider } else { [] }
  expect tab.count(css(".convoy svg")) == plan.trucks()
  expect tab.texts(css(".cursor")) == ["{cases * layers}"]
}

// The limits are worked out afresh here, from the figures that README.md gives.
fn expect_true_limits(tab: BrowserTab, plan: Shipment) {
  (layers, pallets) = (plan.layers.count, plan.pallets_per_truck.count)
  layer_grams = plan.cases_per_layer.count * plan.case.grams
  case_limits = [
    ("floor space", plan.cases_per_layer.count == plan.layer.count()),
    ("weight", 25_000 + layer_grams + plan.case.grams > 1000 * plan.terms.weight_limit),
  ]
  named = case_limits.filter(limit => limit.1).map(limit => "{limit.0}").join(" and ")
  expect tab.texts(css("#layer > p b"))[0] == named
  expect tab.texts(css("tbody tr"))[0].ends_with(" {plan.cases_per_layer.count} {named}")

  expect_limits(tab, "pallet", "Layers a pallet", [
    ("height", 150 + (layers + 1) * plan.case.height > plan.terms.height_limit),
    ("weight", 25_000 + (layers + 1) * layer_grams > 1000 * plan.terms.weight_limit),
  ])
  expect_limits(tab, "truck", "Full pallets a truck", [
    ("floor space", pallets == if plan.terms.pallet == :euro { 33 } else { 26 }),
    ("weight", (pallets + 1) * (25_000 + layers * layer_grams) > 20_000_000),
  ])
}

fn expect_limits(tab: BrowserTab, chapter: Str, row: Str, limits: [(Str, Bool)]) {
  binding = limits.filter(limit => limit.1).map(limit => "{limit.0}")
  named = binding.join(" and ")
  expect tab.texts(css("#{chapter} > p"))[0].contains("is limited by {named}.")
  expect tab.texts(css("#{chapter} .binding .name")).map(name => name.lower_ascii()) == binding
  expect tab.count(css("#{chapter} .gauge mark")) == binding.size
  expect tab.texts(css("tbody tr", showing: row))[0].ends_with(" {named}")
}

fn expect_true_advice(tab: BrowserTab, plan: Shipment, stairs: Staircase) {
  todays = shipment.plan(Resize.unchanged(stairs.side, product: stairs.product), plan.terms)
  for (chapter, stake) in [("layer", Stake.row), ("pallet", Stake.layer), ("order", Stake.truck)] {
    (loss, win) = (stairs.nearest_loss(plan, stake), stairs.nearest_win(plan, stake))
    is_lost = staircase.is_better(todays, plan, stake)
    expect tab.count(css("#{chapter} .lost")) == if is_lost { 1 } else { 0 }
    offers = tab.texts(css("#{chapter} .advice p"))
    is_partial = win is some(better) and staircase.is_better(todays, better, stake)
    expect offers.size == (if is_partial { 3 } else { 2 }) and names(offers[1], win)
    if is_partial {
      expect offers[2].contains("wins it all back")
      expect names(offers[2], stairs.nearest_match(plan, todays, stake))
    }

    if is_lost {
      expect offers[1].contains(if is_partial { "wins part of it back" } else { "wins it back" })
    } else {
      expect names(offers[0], loss)
    }
  }
}

fn names(sentence: Str, offer: Shipment?) -> Bool {
  plan = offer else return sentence.starts_with("No ")
  sentence.starts_with("The nearest ") and sentence.contains(" is {plan.resize.size} mm, ")
}

fn expect_true_step(tab: BrowserTab, plan: Shipment, stairs: Staircase) {
  (first, last) = stairs.tread_under(plan.resize.size)
  sizes = if first == last { "{first} mm" } else { "{first} to {last} mm" }
  expect tab.texts(css("#stairs b")) == ["{plan.cases_per_pallet()} cases", sizes]

  peak = stairs.nearest_peak(plan)
  ending = if peak.cases_per_pallet() == plan.cases_per_pallet() {
    "No step is higher."
  } else {
    "holds {peak.cases_per_pallet()}, and the nearest way onto it is {peak.resize.size} mm."
  }

  // What that size costs is tested in advice.tests.
  paragraph = tab.texts(css("#stairs p"))[1]
  (offer, costs) = paragraph.cut_text(", but ")
  expect (if costs is none { "{offer}" } else { "{offer}." }).ends_with(ending)
}

fn expect_true_chart(tab: BrowserTab, stairs: Staircase) {
  lanes = tab.bounding_box(css(".lanes"))
  for stake in [Stake.row, Stake.layer] {
    cliffs = stairs.cliffs().filter(cliff => cliff.stake == stake)
    expect tab.count(css(".flags.stake-{stake.name} li")) == cliffs.size
    for i, cliff in cliffs {
      flag = css(".flags.stake-{stake.name} li:nth-child({i + 1})")
      box = tab.bounding_box(flag)
      pole = if cliff.lost_at < cliff.kept_at { box.x + box.width } else { box.x }
      columns = F64(max(cliff.kept_at, cliff.lost_at) - stairs.smallest())
      expect (pole - lanes.x - lanes.width * columns / F64(stairs.steps.size)).abs() < 1.5
    }
  }

  for i, stretch in stairs.stretches() {
    label = tab.attribute(css(".stretches li:nth-child({i + 1})"), "aria-label") else ""
    expect label.starts_with("{stretch.trucks} truck")
    expect label.ends_with(" from {stretch.first} to {stretch.last} mm")
  }
}

test "the page shows each count, limit, nearest size, step and flag that the rules give" {
  set_time_limit(120s)
  samples.show(samples.every_kind, :carton, (tab, plan) => {
    stairs = Staircase(plan.resize.side, plan.terms, product: plan.resize.product)
    expect_true_counts(tab, plan)
    expect_true_limits(tab, plan)
    expect_true_advice(tab, plan, stairs)
    expect_true_step(tab, plan, stairs)
    if plan.resize.size == stairs.largest() { expect_true_chart(tab, stairs) }
  })
}
