import test_tabs { BrowserTab, css, wait }
import ./reader { open_with, scrolled }

with test_tabs

const size_and_trucks = css("#to-order b, #size b")

// How far down the story a key leaves her.
fn scrolled_by(tab: BrowserTab, key: Str) -> F64 {
  tab.press(key)
  wait(1s)
  scrolled(tab)
}

fn foot(tab: BrowserTab) -> F64 { tab.bounding_box(css("main")).height - 800.0 }

test "after a click on the picture, the paging keys scroll and the arrows resize" {
  tab = open_with(:mouse, "/", (1360, 800))
  tab.click(css(".on-picture"))
  expect scrolled_by(tab, "pagedown") > 400.0 and tab.texts(size_and_trucks) == ["4", "193 mm"]
  expect scrolled_by(tab, "end") > foot(tab) - 1.0 and tab.texts(size_and_trucks) == ["4", "193 mm"]
  expect scrolled_by(tab, "home") == 0.0 and tab.texts(size_and_trucks) == ["4", "193 mm"]
  tab.click(css(".on-picture"))
  for _ in 0..3 { tab.press("right") }
  expect scrolled_by(tab, "pagedown") > 400.0 and tab.texts(size_and_trucks) == ["5", "196 mm"]
}
