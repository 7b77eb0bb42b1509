// One of the reader's terms, which she can type as any whole number in its range.
import ../choices
import ../rules/numeric_terms { NumericTerm }
import ../rules/typing
import ../words
import ./term_slider { TermSlider }

pub view Term(term: NumericTerm) {
  var refused: Text? = none

  (name, unit, number) = (term.label, term.unit, choices.terms.number(term))

  fn choose(chosen: Int) {
    @refused = none
    choices.set_terms(choices.terms.changed(term, chosen) else panic("a slider stays in range"))
  }

  fn enter(typed: Str) {
    digits = if term.unit == :dollars { typed.trim().strip_prefix("$") else typed } else { typed }
    if typing.whole_number(digits) is some(chosen) and term.least <= chosen <= term.most {
      choose(chosen)
    } else {
      @refused = typed.trim()
    }
  }

  <div class="term">
    <label>
      <span>"{name} " <b>{words.amount(number, unit)}</b></span>
      <input
        class="typed"
        inputmode="numeric"
        autocomplete="off"
        aria-label="{name}, typed"
        value={"{number}"}
        on.change={enter(value)}
      />
    </label>
    if term.notch is some(notch) {
      <TermSlider term={term} number={number} notch={notch} on.choose={choose(value)}/>
    }
    if @refused is some(typed) {
      <small class="danger" role="alert">
        if typed.is_empty() { "A blank" } else { "“{typed}”" }
        " wasn’t used. {name} must be a whole number from {words.amount(term.least, unit)} to {words.amount(term.most, unit)}."
      </small>
    }
  </div>
}
