import test_tabs { BrowserTab, css, role, wait }
import ./reader { desk, open_page, scrolled, short_phone }

with test_tabs

const size_and_trucks = css("#to-order b, #size b")

// How far down the story a key leaves her.
fn scrolled_by(tab: BrowserTab, key: Str) -> F64 {
  tab.press(key)
  wait(1s)
  scrolled(tab)
}

fn foot(tab: BrowserTab) -> F64 { tab.bounding_box(css("main")).height - 800.0 }

test "after a click on the picture, the paging keys scroll and the arrows resize" {
  tab = open_page("/")
  tab.click(css(".on-picture"))
  expect scrolled_by(tab, "pagedown") > 400.0 and tab.texts(size_and_trucks) == ["4", "193 mm"]
  expect scrolled_by(tab, "end") > foot(tab) - 1.0 and tab.texts(size_and_trucks) == ["4", "193 mm"]
  expect scrolled_by(tab, "home") == 0.0 and tab.texts(size_and_trucks) == ["4", "193 mm"]
  tab.click(css(".on-picture"))
  for _ in 0..3 { tab.press("right") }
  expect scrolled_by(tab, "pagedown") > 400.0 and tab.texts(size_and_trucks) == ["5", "196 mm"]
}

test "whichever control she has pressed, the paging keys scroll and change no size or term" {
  set_time_limit(120s)
  control = each(
    css(".on-picture"),
    css(".on-chart"),
    "1 mm more",
    "Height limit",
    "Weekly cartons",
    role(:field, "Cereal"),
    role(:field, "Case of"),
    role(:field, "Pallet type"),
  )
  tab = open_page("/?size=200&order=83400")
  reader.press(tab, :mouse, control)

  // This closes a select's list.
  tab.press("escape")
  wait(1s)
  chosen = tab.address()
  expect scrolled_by(tab, "home") == 0.0 and tab.address() == chosen
  expect 400.0 < scrolled_by(tab, "pagedown") <= 800.0 and tab.address() == chosen
  expect scrolled_by(tab, "end") > foot(tab) - 1.0 and tab.address() == chosen
  expect 400.0 < foot(tab) - scrolled_by(tab, "pageup") <= 800.0 and tab.address() == chosen
}

test "after a press on the picture or the chart, each arrow moves a millimeter and doesn't scroll" {
  // The short window has its chart folded away.
  (surface, window) = each((".on-picture", desk), (".on-chart", desk), (".on-picture", short_phone))
  tab = open_page("/", window: window)
  reader.press(tab, :mouse, css(surface))
  start = tab.texts(css("#size b"))[0].cut(' ').0.to_int() else panic("a size is a number")
  for (key, change) in [("right", 1), ("up", 2), ("left", 1), ("down", 0)] {
    expect scrolled_by(tab, key) == 0.0 and tab.texts(css("#size b")) == ["{start + change} mm"]
  }
}

test "a slider that's reached by Tab keeps its keys, and so does a typed field" {
  tab = open_page("/")
  tab.click("Height limit, typed")
  before = scrolled(tab)
  expect scrolled_by(tab, "home") == before
  tab.press("tab")
  tab.press("end")
  expect tab.value("Height limit, typed") == "2600"
  tab.press_in("1 mm more", "tab")
  tab.press("end")
  expect tab.texts(css("#size b")) == ["230 mm"]
}

test "starting over forgets that a slider was pressed" {
  tab = open_page("/")
  reader.press(tab, :mouse, "Height limit")
  tab.click("Start over")
  tab.press_in("Height limit", "end")
  expect tab.value("Height limit, typed") == "2600"
}
