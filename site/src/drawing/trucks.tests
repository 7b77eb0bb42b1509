import test_tabs { BrowserTab, css }
import ../samples
import ./survey { Survey }

with test_tabs

// Pallets and their cases are drawn at this share of their length and width.
const narrowing = 0.88

fn expect_true_close_up(tab: BrowserTab, plan: Shipment) {
  (deck, case) = (plan.layer.floor, plan.case)
  picture = Survey { tab, camera: truck_camera(), slack: 2.0 }
  trailer = picture.solids(".paint-steel", -370.0)[0]
  expect picture.has_footprint(trailer, 13_500.0, 2450.0)

  bases = picture.solids(".load .paint-wood", -150.0)
  expect bases.size == plan.pallets_per_truck.count
  expect tab.count(css("#picture .outline")) == 3 * (plan.trailer.count() - bases.size)
  picture.expect_packed(bases, trailer)

  columns = picture.solids(".load .face:not(.paint-wood)", 0.0)
  expect columns.size == bases.size * plan.cases_per_layer.count
  for i, base in bases {
    expect picture.has_footprint(base, narrowing * F64(deck.length), narrowing * F64(deck.width))
    picture.expect_packed(
      columns[i * plan.cases_per_layer.count..][..plan.cases_per_layer.count],
      base,
    )
  }

  for column in columns {
    expect picture.has_footprint(column, narrowing * F64(case.length), narrowing * F64(case.width))
    expect picture.is_near(column.height, F64(plan.layers.count * case.height))
  }

  // Every column has a line under each of its cases, which is how the layers can be counted.
  seams = List.filled_by(plan.layers.count, i => seam_at((i + 1) * case.height)).join("")
  one_more = seam_at((plan.layers.count + 1) * case.height)
  expect tab.count(css(".load path{seams}:not({one_more})")) == columns.size
}

fn seam_at(drop: Int) -> Text { "[d*='M0 {drop}H']" }

test "the close-up of a truck has every pallet, case and layer, and none overlaps or overhangs" {
  set_time_limit(120s)
  samples.show(samples.with_drawn_trucks, :truck, expect_true_close_up)
}
