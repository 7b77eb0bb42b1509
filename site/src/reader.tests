// What a reader does and reads, for the page tests.
import test_tabs { BrowserTab, css, open_blank_tab, wait }
import ./reading { Chapter }

pub type Device = mouse | touch

pub const desk = (1360, 800)
pub const phone = (375, 667)
pub const short_phone = (375, 553)

// The figures at the top of the stage: the carton's liters, cartons in a case, cases in a layer,
// layers on a pallet, pallets on a truck, and trucks.
pub const all_counts = css("nav b")

// The three of those that a change of size can win or lose.
pub const cases_layers_trucks = css("#to-layer b, #to-pallet b, #to-order b")

// Opens the page with the camera at rest. Unless a window is given, a mouse has the desk's and a
// finger has the phone's.
pub fn open_page(
  link: Str,
  device: Device = :mouse,
  window: (Int, Int)? = none,
  chapter: Chapter? = none,
) -> BrowserTab {
  (width, height) = window else if device == :mouse { desk } else { phone }
  tab = open_blank_tab()
  if device == :touch { tab.add_touch_screen() }
  tab.set_reduced_motion(true)
  tab.resize(width, height)
  tab.visit(link)
  if chapter is some(chosen) { go_to(tab, chosen) }
  tab
}

// How far down the story she is, in pixels.
pub fn scrolled(tab: BrowserTab) -> F64 { -tab.bounding_box(css("main")).y }

// Scrolls until the target is `top` pixels down the window, or the story ends.
pub fn scroll_to(tab: BrowserTab, target: Str, top: F64) {
  tab.scroll_by(css("nav"), 0.0, tab.bounding_box(target).y - top)
  wait(1s)
}

// Scrolls until the chapter starts at the top of the story, which on a phone is under the stage.
pub fn go_to(tab: BrowserTab, chapter: Chapter) {
  stage = tab.bounding_box(css(".stage"))
  scroll_to(tab, css("#{chapter.name}"), if stage.x < 1.0 { stage.height } else { 0.0 })
}

// Presses slowly, and lets go at the same place on the screen, whatever has moved there in between.
pub fn press(tab: BrowserTab, device: Device, target: Str) {
  tab.hover(target)
  box = tab.bounding_box(target)
  match device {
    :mouse => {
      tab.pointer_down()
      wait(500ms)
      tab.pointer_up()
    }
    :touch => {
      tab.finger_down(target, box.width / 2.0, box.height / 2.0)
      tab.finger_up()
    }
  }
}

// Presses whatever is at a point of the window.
pub fn press_at(tab: BrowserTab, device: Device, x: F64, y: F64) {
  match device {
    :mouse => {
      tab.point_at(css("html"), x, y + scrolled(tab))
      tab.pointer_down()
      tab.pointer_up()
    }
    :touch => {
      tab.finger_down(css("html"), x, y + scrolled(tab))
      tab.finger_up()
    }
  }
}
