// When a typed term is used, if the reader leaves it by pressing something else.
//
// The browser would use it as the press begins. That can add a complaint, reword the story or bring
// the stage back, so a button may be gone from under the pointer before the press ends. Here the
// field keeps the focus until the click is certain.
import browser

task guard_presses {
  window.on_mousedown(event => if left_for(event, "button") is not none { event.prevent_default() })

  // The entry is used just before the button acts. But an offered size goes first, since the entry
  // could change the offer that she aimed at.
  window.on_click(event => hand_over(event, "button:not(.link)"), capture: true)
  window.on_click(event => hand_over(event, "button"))

  // The listeners last as long as the task.
  await until false
}

// Uses the entry that's being typed, if there is one, as soon as the calling handler has ended.
pub fn finish() {
  if typed_field() is some(field) { field.blur() }
}

fn hand_over(event: Event, selector: Str) {
  button = left_for(event, selector) else return
  finish()
  button.focus(prevent_scroll: true)
}

// The button that's being pressed, if it matches and a term is being typed.
fn left_for(event: Event, selector: Str) -> Element? {
  if typed_field() is none { return none }
  event.target?.as<Element>()?.closest(selector)
}

fn typed_field() -> HTMLInputElement? { document.query_selector("input.typed:focus") }
