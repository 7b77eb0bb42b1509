// What a reader does, for the page tests that depend on where things are in her window.
import test_tabs { BrowserTab, css, open_blank_tab, wait }

pub type Device = mouse | touch

pub fn open_with(device: Device, link: Str, window: (Int, Int)) -> BrowserTab {
  tab = open_blank_tab()
  if device == :touch { tab.add_touch_screen() }
  tab.set_reduced_motion(true)
  tab.resize(window.0, window.1)
  tab.visit(link)
  tab
}

// How far down the story she is, in pixels.
pub fn scrolled(tab: BrowserTab) -> F64 { -tab.bounding_box(css("main")).y }

// Scrolls until the target is `top` pixels down the window, or the story ends.
pub fn scroll_to(tab: BrowserTab, target: Str, top: F64) {
  tab.scroll_by(css("nav"), 0.0, tab.bounding_box(target).y - top)
  wait(1s)
}

// Presses slowly, and lets go at the same place on the screen, whatever has moved there in between.
pub fn press(tab: BrowserTab, device: Device, target: Str) {
  tab.hover(target)
  box = tab.bounding_box(target)
  match device {
    :mouse => {
      tab.pointer_down()
      wait(500ms)
      tab.pointer_up()
    }
    :touch => {
      tab.finger_down(target, box.width / 2.0, box.height / 2.0)
      tab.finger_up()
    }
  }
}

// Presses whatever is at a point of the window.
pub fn press_at(tab: BrowserTab, device: Device, x: F64, y: F64) {
  match device {
    :mouse => {
      tab.point_at(css("html"), x, y + scrolled(tab))
      tab.pointer_down()
      tab.pointer_up()
    }
    :touch => {
      tab.finger_down(css("html"), x, y + scrolled(tab))
      tab.finger_up()
    }
  }
}
