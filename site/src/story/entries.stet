// The whole life of an entry, which is what the reader types into a term's field.
//
// It waits while she types. It's judged when she presses Enter, leaves the field, presses a button
// or sets a slider. A good one becomes the term's number. A bad one gets a complaint, which stays
// until that term is next set or she starts over.
import browser
import widgets/toasts
import ../choices
import ../reading
import ../rules/numeric_terms { NumericTerm }
import ../rules/typing
import ../words

// Whether a term's field has the focus.
pub var is_typing = false

var complaints = Map<NumericTerm, Text>()

pub view EntryField(term: NumericTerm) {
  <input
    class="typed"
    inputmode="numeric"
    autocomplete="off"
    aria-label="{term.label}, typed"
    value={"{choices.terms.number(term)}"}
    on.focus={@is_typing = true}
    on.blur={@is_typing = false}
    on.change={judge(term, value)}
  />
}

fn judge(term: NumericTerm, typed: Str) {
  digits = if term.unit == :dollars { typed.trim().strip_prefix("$") else typed } else { typed }
  if typing.whole_number(digits) is some(number) and term.least <= number <= term.most {
    set_number(term, number)
  } else {
    @complaints[term] = complaint_about(term, typed.trim())
  }
}

// A slider sets its term this way too, so that it ends the term's complaint.
pub fn set_number(term: NumericTerm, number: Int) {
  _ = @complaints.swap_remove(term)
  choices.set_terms(choices.terms.changed(term, number) else panic("the number is in range"))
}

fn complaint_about(term: NumericTerm, typed: Str) -> Text {
  named = if typed.is_empty() { "A blank" } else { "“{typed}”" }
  range = "{words.amount(term.least, term.unit)} to {words.amount(term.most, term.unit)}"
  "{named} wasn’t used. {term.label} must be a whole number from {range}."
}

pub view Complaint(term: NumericTerm) {
  if @complaints.get(term) is some(complaint) {
    <small id="complaint-{term.name}" class="danger" role="alert">{complaint}</small>
  }
}

// A refused entry isn't in a copied link, and she may not know that. So if the topmost complaint is
// out of sight, each is repeated in a notice.
pub fn repeat_hidden_complaints() {
  topmost = NumericTerm.all.first_where(term => @complaints.has(term)) else return
  if not reading.has_passed("#complaint-{topmost.name}") { return }
  for term in NumericTerm.all {
    if @complaints.get(term) is some(complaint) { toasts.show(complaint, kind: :warning) }
  }
}

pub fn clear_complaints() { @complaints.clear() }

// Has a waiting entry judged, as soon as the calling handler has ended. A slider calls this just
// before it's set, since the entry would otherwise undo it later.
pub fn finish() {
  if @is_typing and document.active_element?.as<HTMLElement>() is some(field) { field.blur() }
}

// The browser would have an entry judged as a press on a button begins. That can add a complaint,
// reword the story or bring the stage back, so the button may be gone from under the pointer before
// the press ends. Here the field keeps the focus until the click is certain.
task guard_presses {
  window.on_mousedown(event => if left_for(event, "button") is not none { event.prevent_default() })

  // The entry is judged just before the button acts. But an offered size goes first, since the
  // entry could change the offer that she aimed at.
  window.on_click(event => hand_over(event, "button:not([data-offered-size])"), capture: true)
  window.on_click(event => hand_over(event, "button"))

  // The listeners last as long as the task.
  await until false
}

fn hand_over(event: Event, selector: Str) {
  button = left_for(event, selector) else return
  finish()
  button.focus(prevent_scroll: true)
}

// The button that's being pressed, if it matches and a term is being typed.
fn left_for(event: Event, selector: Str) -> Element? {
  if not @is_typing { return none }
  event.target?.as<Element>()?.closest(selector)
}
