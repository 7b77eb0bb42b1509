// One of the reader's terms, which she can type as any whole number in its range.
import ../rules/typing
import ../words
import ./term_slider { TermSlider }

pub type Unit = millimeters | kilograms | cartons | dollars

fn Unit.write(self, number: Int) -> Text {
  match self {
    :millimeters => words.mm(number)
    :kilograms => words.kg(1000 * number)
    :cartons => number.with_commas()
    :dollars => words.dollars(number)
  }
}

// A term that has a `notch` has a slider too, which moves by that much.
pub view Term(
  name: Str,
  unit: Unit,
  number: Int,
  least: Int,
  most: Int,
  notch: Int? = none,
  on.choose: Int,
) {
  var refused: Text? = none

  fn choose(chosen: Int) {
    @refused = none
    on.choose(chosen)
  }

  fn enter(typed: Str) {
    digits = if unit == :dollars { typed.trim().strip_prefix("$") else typed } else { typed }
    if typing.whole_number(digits) is some(chosen) and least <= chosen <= most {
      choose(chosen)
    } else {
      @refused = typed.trim()
    }
  }

  <div class="term">
    <label>
      <span>"{name} " <b>{unit.write(number)}</b></span>
      <input
        class="typed"
        inputmode="numeric"
        autocomplete="off"
        aria-label="{name}, typed"
        value={"{number}"}
        on.change={enter(value)}
      />
    </label>
    if notch is some(step) {
      <TermSlider
        name={name}
        number={number}
        least={least}
        most={most}
        notch={step}
        on.choose={choose(value)}
      />
    }
    if @refused is some(typed) {
      <small class="danger" role="alert">
        if typed.is_empty() { "A blank" } else { "“{typed}”" }
        " wasn’t used. {name} must be a whole number from {unit.write(least)} to {unit.write(most)}."
      </small>
    }
  </div>
}
