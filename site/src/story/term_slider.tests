import test_tabs { BrowserTab, css, wait }
import ../reader { open_page, phone, scroll_to, scrolled }

with test_tabs

const terms = css(".settings b")
const order = css("#order > p b")

// Her order lies between two notches.
const link = "/?ceiling=2180&order=83400"

// Scrolls until the slider is near the window's foot, clear of the stage.
fn reach(tab: BrowserTab, slider: Str, window: (Int, Int) = phone) {
  scroll_to(tab, slider, F64(window.1) - 130.0)
}

test "a swipe up from a slider scrolls the story, and leaves the terms as they were" {
  set_time_limit(120s)
  slider = each("Height limit", "Weekly cartons")
  window = each(phone, (768, 1024))
  tab = open_page(link, device: :touch, window: window)
  reach(tab, slider, window: window)
  (x, before) = (tab.bounding_box(slider).width / 3.0, scrolled(tab))
  tab.finger_down(slider, x, 10.0)
  tab.finger_move(slider, x, -90.0)
  tab.finger_up()
  wait(1s)
  expect scrolled(tab) > before + 50.0
  for _ in 0..2 {
    expect tab.texts(terms) == ["2,180 mm", "1,000 kg", "83,400", "$1,400"]
    expect tab.texts(order)[1..] == ["100 pallets", "4 trucks"]
    tab.reload()
  }
}

test "a sideways drag sets a slider, which the counts follow before the finger lifts" {
  slider = "Weekly cartons"
  tab = open_page(link, device: :touch)
  reach(tab, slider)
  width = tab.bounding_box(slider).width
  tab.finger_down(slider, width / 3.0, 10.0)
  tab.finger_move(slider, width, 10.0)
  expect tab.texts(terms)[2] == "150,000"
  tab.finger_up()
  expect tab.texts(terms)[2] == "150,000" and tab.texts(order)[1..] == ["179 pallets", "7 trucks"]
}

test "a tap sets a slider" {
  tab = open_page(link, device: :touch)
  reach(tab, "Height limit")
  tab.tap("Height limit")
  expect tab.texts(terms)[0] == "2,100 mm" and tab.value("Height limit") == "2100"
}

// The ways in which a touch can turn out to be neither a tap nor a drag.
type Stray =
  | scroll_on
  | scroll_back_at_a_slant
  | interruption
  | interrupted_drag
  | pinch_on_the_slider
  | pinch_across_both_sliders
  | pinch_after_a_drag
  | pinch_begun_elsewhere

fn touch_astray(tab: BrowserTab, stray: Stray, slider: Str, other: Str, x: F64) {
  elsewhere = css(".term span", showing: "Pallet weight limit")
  if stray == :pinch_begun_elsewhere { tab.finger_down(elsewhere, 20.0, 10.0, finger: 2) }

  // Nobody can tell yet what a resting finger means, however long it rests.
  before = tab.texts(terms)
  tab.finger_down(slider, x, 10.0)
  wait(1s)
  expect tab.texts(terms) == before

  if stray is :interrupted_drag | :pinch_after_a_drag {
    tab.finger_move(slider, 120.0, 10.0)
    expect tab.texts(terms) != before
    wait(1s)
  }

  match stray {
    :scroll_on => tab.finger_move(slider, x, -90.0)
    :scroll_back_at_a_slant => tab.finger_move(slider, x + 30.0, 100.0)
    :interruption | :interrupted_drag => return tab.cancel_touch()
    :pinch_on_the_slider => tab.finger_down(slider, 120.0, 10.0, finger: 2)
    :pinch_across_both_sliders => tab.finger_down(other, 60.0, 10.0, finger: 2)
    :pinch_after_a_drag => tab.finger_down(elsewhere, 20.0, 10.0, finger: 2)
    :pinch_begun_elsewhere => {}
  }

  // The fingers of a pinch seldom lift together.
  if stray is not :scroll_on | :scroll_back_at_a_slant {
    tab.finger_move(slider, x - 18.0, 10.0)
    tab.finger_up(finger: 2)
    tab.finger_move(slider, x + 30.0, 10.0)
  }

  tab.finger_up()
}

test "no touch but a tap or a drag changes a term, its slider or the address" {
  set_time_limit(120s)
  (slider, other, middle) =
    each(("Height limit", "Weekly cartons", "2100"), ("Weekly cartons", "Height limit", "80000"))
  stray = Stray.all[each(0..Stray.all.size)]
  tab = open_page("/?ceiling=2175&order=83400", device: :touch)
  reach(tab, slider)
  for x in [20.0, 200.0] {
    touch_astray(tab, stray, slider, other, x)
    wait(1s)
    expect tab.texts(terms) == ["2,175 mm", "1,000 kg", "83,400", "$1,400"]
    expect [tab.value("Height limit"), tab.value("Weekly cartons")] == ["2175", "83400"]
    expect tab.address().contains("ceiling=2175") and tab.address().contains("order=83400")
    reach(tab, slider)
  }

  // Nothing is left holding the slider.
  tab.tap(slider)
  expect tab.value("{slider}, typed") == middle
}

test "an interrupted drag goes back to the number in force, and a finished one outlasts an entry" {
  (slider, field) = ("Weekly cartons", "Weekly cartons, typed")
  tab = open_page(link, device: :touch)
  reach(tab, slider)
  width = tab.bounding_box(slider).width
  tab.type(field, "91500")
  tab.press("enter")
  tab.finger_down(slider, 20.0, 10.0)
  tab.finger_move(slider, width, 10.0)
  tab.cancel_touch()
  expect tab.texts(terms)[2] == "91,500" and tab.value(field) == "91500"

  tab.type(field, "20000")
  tab.finger_down(slider, 20.0, 10.0)
  tab.finger_move(slider, width, 10.0)
  tab.finger_up()
  expect tab.texts(terms)[2] == "150,000" and tab.value(field) == "150000"
}
