// Who gets the paging keys, which are Page Up, Page Down, Home and End.
//
// They scroll the story, unless a term is being typed, or the reader has reached a slider or a list
// by Tab. But a browser gives them to a slider or a list that was only pressed, too. The size's
// slider is never pressed, since the picture and the chart take its presses and keep the focus. The
// terms' sliders and lists are, so they go in a PagingGuard.
import page
import ./story/entries

// Chromium's own Page Down moves by this share of the window, so these keys feel the same
// everywhere.
const page_share = 0.875

// Whether the guarded control that has the focus got it by a press, and not by Tab.
var was_pressed = false

pub fn forget_press() { @was_pressed = false }

pub view PagingGuard(children: view(), ...div) {
  <div
    ...
    on.pointerdown={@was_pressed = true}
    on.keyup={if event.key == "Tab" { forget_press() }}
    on.keydown={if @was_pressed and not entries.is_typing { turn_page(event) }}
  >
    children()
  </div>
}

// Scrolls as the browser would have, and keeps the key from the control.
fn turn_page(event: KeyEvent) {
  story = page.rect("main") else panic("the story is always drawn")
  stride = page_share * F64(Window.size().1)
  top = match event.key {
    "PageUp" => -story.y - stride
    "PageDown" => -story.y + stride
    "Home" => 0.0
    "End" => story.height
    else => return
  }

  event.prevent_default()
  Window.scroll("html", 0, top.round().to_int() else panic("the story has an end"))
}
