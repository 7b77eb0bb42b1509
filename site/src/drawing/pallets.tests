import test_tabs { BrowserTab, css }
import ../rules/carton { Resize }
import ../samples
import ./survey { Survey }

with test_tabs

// The floor that these boards make, which has to be the pallet that was chosen.
fn deck_of(picture: Survey, boards: [Solid], terms: Terms) -> Solid {
  deck = Solid { ..boards[0], width: boards[6].front() - boards[0].y }
  expect picture.is_near(deck.length, F64(terms.pallet.length))
  expect picture.is_near(deck.width, F64(terms.pallet.width))
  deck
}

fn expect_true_layer(tab: BrowserTab, plan: Shipment) {
  picture = Survey { tab, camera: layer_camera(plan.layer.floor), slack: 0.1 }
  cases = picture.floor_plan(".case .top")
  expect cases.size == plan.cases_per_layer.count
  expect tab.count(css("#picture .outline")) == 3 * (plan.layer.count() - cases.size)
  expect tab.texts(css(".tally")) == List.filled_by(cases.size, i => "{i + 1}")
  picture.expect_packed(
    cases,
    deck_of(picture, picture.floor_plan(".paint-wood.top")[3..], plan.terms),
  )
  for case in cases {
    expect picture.has_footprint(case, F64(plan.case.length), F64(plan.case.width))
  }

  // The color tells the turned cases from the straight ones.
  turned = cases.count(case => not picture.is_near(case.length, F64(plan.case.length)))
  expect tab.count(css("#picture .paint-turned.top")) == turned
}

test "a layer is drawn with every case, numbered, and none overlaps or overhangs" {
  set_time_limit(120s)
  samples.show(samples.every_kind, :layer, expect_true_layer)
}

fn expect_true_stack(tab: BrowserTab, camera: Camera, within: Str, plan: Shipment) {
  picture = Survey { tab, camera, slack: 0.5 }
  (per_layer, height) = (plan.cases_per_layer.count, F64(plan.case.height))
  deck = deck_of(picture, picture.solids("{within} .paint-wood", -30.0)[3..], plan.terms)

  // Each layer is taken to stand on the one below, so one that floats or sinks is out of line.
  cases = picture.stacked_solids("{within} .case .face", i => F64(i / per_layer) * height)
  expect cases.size == per_layer * plan.layers.count
  for layer in cases.chunks(per_layer) { picture.expect_packed(layer, deck) }

  for i, case in cases {
    expect picture.has_footprint(case, F64(plan.case.length), F64(plan.case.width))
    expect picture.is_near(case.height, height)
    bottom = cases[i % per_layer]
    expect picture.is_near(case.x, bottom.x) and picture.is_near(case.y, bottom.y)
  }

  allowed = picture.solids("{within} .outline", -150.0)[0]
  expect picture.is_near(allowed.height, F64(plan.terms.height_limit))
  expect cases[cases.size - 1].top() <= allowed.top() + picture.slack
}

test "a stack is drawn with every case, and none overlaps, overhangs or passes the limit" {
  set_time_limit(120s)
  samples.show(samples.with_drawn_stacks, :pallet, (tab, plan) => {
    expect_true_stack(tab, pallet_camera(plan.terms), "", plan)
  })
}

test "today's stack and the reader's are each drawn true, side by side" {
  set_time_limit(120s)
  samples.show(samples.with_drawn_stacks, :stairs, (tab, plan) => {
    todays =
      shipment.plan(Resize.unchanged(plan.resize.side, product: plan.resize.product), plan.terms)
    expect_true_stack(tab, pair_camera(plan.terms), ".todays", todays)
    expect_true_stack(tab, pair_camera(plan.terms).relative_to(beside), ".yours", plan)
  })
}
