import test_tabs { css, open_tab }

with test_tabs

const picture = css(".on-picture")
const size = css("#size b")

test "dragging the box to the right widens it, until the pointer lets go" {
  tab = open_tab("/")
  tab.point_at(picture, 300.0, 200.0)
  tab.pointer_down()
  tab.point_at(picture, 700.0, 200.0)
  expect tab.texts(size) == ["230 mm"]
  tab.point_at(picture, 315.0, 260.0)
  tab.pointer_up()
  tab.point_at(picture, 100.0, 200.0)
  expect tab.texts(size) == ["196 mm"]
}

test "height is dragged upward" {
  tab = open_tab("/")
  tab.click("Height")
  tab.finger_down(picture, 300.0, 200.0)
  tab.finger_move(picture, 300.0, 150.0)
  tab.finger_up()
  expect tab.texts(size) == ["290 mm"]
}

test "an interrupted touch leaves the size as it was" {
  target = each(picture, css(".lanes"))
  tab = open_tab("/")
  tab.finger_down(target, 400.0, 40.0)
  tab.finger_move(target, 500.0, 40.0)
  expect tab.texts(size) != ["193 mm"]
  tab.cancel_touch()
  expect tab.texts(size) == ["193 mm"]
}

test "choosing another side ends a drag" {
  tab = open_tab("/")
  tab.point_at(picture, 300.0, 200.0)
  tab.pointer_down()
  tab.press_in("Depth", "enter")
  tab.point_at(picture, 320.0, 200.0)
  tab.pointer_up()
  expect tab.texts(size) == ["46 mm"]
}

test "pinching the chart to zoom in leaves the size as it was" {
  chart = css(".lanes")
  tab = open_tab("/")
  tab.finger_down(chart, 200.0, 40.0)
  tab.finger_down(chart, 300.0, 40.0, finger: 2)
  tab.finger_move(chart, 500.0, 40.0, finger: 2)
  tab.finger_move(chart, 50.0, 40.0)
  tab.finger_up()
  tab.finger_up(finger: 2)
  expect tab.texts(size) == ["193 mm"]
}

test "however many fingers are down, and wherever, an interrupted touch changes nothing" {
  set_time_limit(120s)
  surfaces = [picture, css(".lanes")]
  (first, second, fingers) = (surfaces[each(0..2)], surfaces[each(0..2)], each(2, 3))
  tab = open_tab("/?size=200")
  tab.finger_down(first, 200.0, 40.0)
  tab.finger_move(first, 100.0, 40.0)
  expect tab.texts(size) != ["200 mm"]
  for finger in 2..=fingers {
    tab.finger_down(
      if finger == 2 { second } else { first },
      150.0 * F64(finger),
      40.0,
      finger: finger,
    )
  }

  tab.cancel_touch()
  expect tab.texts(size) == ["200 mm"]

  // Nothing is left holding the box.
  tab.finger_down(picture, 300.0, 40.0, finger: 4)
  tab.finger_move(picture, 350.0, 40.0, finger: 4)
  tab.finger_up(finger: 4)
  expect tab.texts(size) == ["210 mm"]
}
