// A term's slider. The browser moves a slider as soon as a finger lands on it, though the finger
// may only be there to scroll or to pinch. So this one waits to see a tap or a sideways drag.
import browser
import ../rules/numeric_terms { NumericTerm }
import ./entries

// A tap may slip by this many pixels.
const slip = 10.0

type Gesture = undecided | drag | abandoned

// `aim` is the number that the finger is on, and `undo_to` the number in force when it landed.
data Finger { x: F64, y: F64, undo_to: Int, aim: Int? = none, gesture: Gesture = :undecided }

pub view TermSlider(term: NumericTerm, number: Int, notch: Int, on.choose: Int) {
  var finger: Finger? = none

  fn slide(to: Int) {
    aim = notch * (if to > number { to.ceil_div(notch) } else { to / notch })
    if edit @finger is some(held) { held.aim = aim }
    if @finger is none or @finger?.gesture == :drag { on.choose(aim) }
  }

  fn land(event: TouchEvent) {
    if @finger is none and event.target_touches.first() is some(touch) {
      @finger = Finger { x: touch.client_x, y: touch.client_y, undo_to: number }
    }
  }

  fn follow(event: TouchEvent) {
    held = @finger else return
    touch = event.target_touches.first() else return
    is_sideways = (touch.client_x - held.x).abs() > max(slip, (touch.client_y - held.y).abs())
    if held.gesture == :undecided and is_sideways { @finger = Finger { ..held, gesture: :drag } }
  }

  fn abandon() {
    held = @finger else return
    @finger = Finger { ..held, gesture: :abandoned }
    if held.gesture == :drag { on.choose(held.undo_to) }
  }

  fn lift(event: TouchEvent) {
    if not event.target_touches.is_empty() { return }
    held = @finger.take() else return
    if held.gesture != :abandoned and held.aim is some(aim) { on.choose(aim) }
  }

  // A mouse sets the slider as it's pressed, and a finger as it lifts.
  fn finish_entry() {
    if @finger?.gesture != :abandoned { entries.finish() }
  }

  // The browser's slider goes by touch events, which carry on after their pointer is canceled. A
  // pinch that has a finger on a slider isn't canceled at all.
  fn listen(slider: HTMLElement) {
    slider.on_touchstart(event => land(event), passive: true)
    slider.on_touchmove(event => follow(event), passive: true)
    slider.on_touchend(event => lift(event))
    slider.on_touchcancel(event => {
      abandon()
      lift(event)
    })

    window.on_touchstart(event => if event.touches.size > 1 { abandon() })
  }

  // A slider would show a typed number at the nearest notch, so between them it has none.
  <input
    type="range"
    aria-label={term.label}
    min={term.least}
    max={term.most}
    step={if number % notch == 0 { notch } else { 1 }}
    value={number}
    on.mount={listen(element)}
    on.mousedown={finish_entry()}
    on.pointerup={finish_entry()}
    on.input={slide(value)}
    on.pointercancel={abandon()}
  />
}
