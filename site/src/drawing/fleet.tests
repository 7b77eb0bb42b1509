import test_tabs { BrowserTab, css }
import ../rules/carton { Resize }
import ../samples
import ./survey { Survey }

with test_tabs

fn expect_true_fleet(tab: BrowserTab, plan: Shipment) {
  picture = Survey { tab, camera: fleet_camera(plan.trucks()), slack: 8.0 }

  // A truck is a frame, a trailer's bed and a cab. They're parked from the origin, with no far
  // edge.
  trailers = picture.solids(".truck > .face", -370.0).chunks(3).map(parts => parts[1])
  expect trailers.size == plan.trucks()
  picture.expect_packed(trailers, Solid { length: 1e6, width: 1e6, height: 0.0 })

  usual = shipment.plan(
    Resize.unchanged(plan.resize.side, product: plan.resize.product),
    plan.terms,
  ).trucks()
  expect tab.count(css("#picture .extra")) == max(plan.trucks() - usual, 0)

  // Each truck has the pallets of its own load.
  bases = picture.solids(".load .paint-wood", -150.0)
  expect bases.size == plan.pallets()
  var loaded = 0
  for truck, load in plan.loads() {
    expect picture.has_footprint(trailers[truck], 13_500.0, 2450.0)
    picture.expect_packed(bases[loaded..][..load.size], trailers[truck])
    loaded += load.size
  }

  // Each pallet's cases are one block, which has just enough layers for those that are left.
  blocks = picture.solids(".load .paint-kraft", 0.0)
  expect blocks.size == bases.size
  for i, block in blocks {
    picture.expect_packed([block], bases[i])
    layers_left = plan.cases().ceil_div(plan.cases_per_layer.count) - i * plan.layers.count
    expect picture.is_near(
      block.height,
      F64(min(layers_left, plan.layers.count) * plan.case.height),
    )
  }
}

test "the order is drawn with every truck and pallet, and none overlaps or overhangs" {
  set_time_limit(120s)
  samples.show(samples.with_drawn_trucks, :order, expect_true_fleet)
}
