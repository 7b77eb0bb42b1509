// Lets the reader change the carton's size by dragging on the picture or on the chart.
import ./choices

// A drag on the picture is geared down, since at its own scale a millimeter is a pixel or less.
const pixels_per_mm = 5.0

pub type Surface = picture | chart

// `size` is the size when this pointer came down, and `undo_to` the size before any did.
data Grip { pointer: Int, start: F64, size: Int, undo_to: Int }

// The surfaces share one grip, since the fingers of a pinch may land on both. The latest finger
// has it.
var grip: Grip? = none

// A second finger can choose another side in the middle of a drag.
task let_go {
  restart on choices.side

  @grip = none
}

// Height is dragged upward, and the other sides rightward.
fn position(event: PointerEvent) -> F64 {
  if choices.side == :height { -event.client_y } else { event.client_x }
}

// The chart has a column for each size, and the picture counts from where the drag began.
fn size_at(event: PointerEvent, surface: Surface, held: Grip) -> Int {
  stairs = choices.stairs
  size = match surface {
    :picture => (F64(held.size) + (position(event) - held.start) / pixels_per_mm).round()
    :chart => F64(stairs.smallest()) + (F64(stairs.steps.size) * event.x / event.width).floor()
  }

  size.to_int_clamped(stairs.smallest(), stairs.largest())
}

fn nudge(event: KeyEvent) {
  change = match event.key {
    "ArrowRight" | "ArrowUp" => 1
    "ArrowLeft" | "ArrowDown" => -1
    else => return
  }

  event.prevent_default()
  choices.set_size(choices.resize.size + change)
}

pub view Scrubber(surface: Surface, children: view()) {
  fn take_hold(event: PointerEvent) {
    if event.button != 0 { return }
    size = choices.resize.size
    @grip = Grip {
      pointer: event.id,
      start: position(event),
      size,
      undo_to: @grip?.undo_to else size,
    }

    follow(event)
  }

  fn follow(event: PointerEvent) {
    if @grip is some(held) and held.pointer == event.id {
      choices.set_size(size_at(event, surface, held))
    }
  }

  // The surface takes the focus, so that the arrow keys can finish the job. paging.stet says why it
  // doesn't go to the size's slider.
  fn finish(event: PointerEvent) {
    if @grip?.pointer != event.id { return }
    @grip = none
    Window.focus("scrubber-{surface.name}")
  }

  // The browser cancels a touch that turns out to be a scroll or a pinch, which shouldn't resize
  // anything.
  fn cancel(event: PointerEvent) {
    if @grip is some(held) and held.pointer == event.id {
      choices.set_size(held.undo_to)
      @grip = none
    }
  }

  <div
    id="scrubber-{surface.name}"
    tabindex="-1"
    class="scrubber on-{surface.name}"
    class.upright={surface == :picture and choices.side == :height}
    on.pointerdown={take_hold(event)}
    on.pointermove={follow(event)}
    on.pointerup={finish(event)}
    on.pointercancel={cancel(event)}
    on.keydown={nudge(event)}
  >
    children()
  </div>
}
