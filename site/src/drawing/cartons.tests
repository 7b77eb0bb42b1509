import test_tabs { BrowserTab }
import ../rules/staircase { Staircase }
import ../samples
import ./survey { Survey }

with test_tabs

fn expect_true_case(tab: BrowserTab, plan: Shipment) {
  stairs = Staircase(plan.resize.side, plan.terms, product: plan.resize.product)
  picture = Survey { tab, camera: case_camera(stairs), slack: 0.1 }
  bottom = picture.solids(".paint-kraft", 0.0)[0]
  expect picture.is_near(bottom.length, F64(plan.case.length))
  expect picture.is_near(bottom.width, F64(plan.case.width))

  cartons = picture.solids(".carton .face", 5.0)
  expect cartons.size == plan.packing().count()
  inside = Solid {
    x: 5.0,
    y: 5.0,
    length: bottom.length - 10.0,
    width: bottom.width - 10.0,
    height: 0.0,
  }

  picture.expect_packed(cartons, inside)

  Carton { width, depth, height } = plan.resize.carton()
  for drawn in cartons {
    expect picture.is_near(drawn.length, F64(width) / 10.0)
    expect picture.is_near(drawn.width, F64(depth) / 10.0)
    expect picture.is_near(drawn.height, F64(height) / 10.0)
  }
}

test "a case is drawn with every carton, and none overlaps another or goes through a wall" {
  set_time_limit(120s)
  samples.show(samples.every_kind, :case, expect_true_case)
}
