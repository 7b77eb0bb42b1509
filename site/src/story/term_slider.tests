import test_tabs { BrowserTab, css, wait }
import ../reader { open_with, scroll_to, scrolled }

with test_tabs

const terms = css(".settings b")
const order = css("#order > p b")

// Her order lies between two notches.
fn open_at(slider: Str, window: (Int, Int) = (375, 667), ceiling: Int = 2180) -> BrowserTab {
  tab = open_with(:touch, "/?ceiling={ceiling}&order=83400", window)
  scroll_to(tab, slider, F64(window.1) - 130.0)
  tab
}

test "a swipe up from a slider scrolls the story, and leaves the terms as they were" {
  set_time_limit(120s)
  slider = each("Height limit", "Weekly cartons")
  tab = open_at(slider, window: each((375, 667), (768, 1024)))
  (x, before) = (tab.bounding_box(slider).width / 3.0, scrolled(tab))
  tab.finger_down(slider, x, 10.0)
  tab.finger_move(slider, x, -90.0)
  tab.finger_up()
  wait(1s)
  expect scrolled(tab) > before + 50.0
  for _ in 0..2 {
    expect tab.texts(terms) == ["2,180 mm", "1,000 kg", "83,400", "$1,400"]
    expect tab.texts(order)[1..] == ["100 pallets", "4 trucks"]
    tab.reload()
  }
}

test "a sideways drag sets a slider, which the counts follow before the finger lifts" {
  slider = "Weekly cartons"
  tab = open_at(slider)
  width = tab.bounding_box(slider).width
  tab.finger_down(slider, width / 3.0, 10.0)
  tab.finger_move(slider, width, 10.0)
  expect tab.texts(terms)[2] == "150,000"
  tab.finger_up()
  expect tab.texts(terms)[2] == "150,000" and tab.texts(order)[1..] == ["179 pallets", "7 trucks"]
}

test "a tap sets a slider" {
  tab = open_at("Height limit")
  tab.tap("Height limit")
  expect tab.texts(terms)[0] == "2,100 mm" and tab.value("Height limit") == "2100"
}
