// The controls for one numeric term: a field to type it in, and perhaps a slider.
import ../choices
import ../rules/numeric_terms { NumericTerm }
import ../words
import ./entries { Complaint, EntryField }
import ./term_slider { TermSlider }

pub view Term(term: NumericTerm) {
  number = choices.terms.number(term)

  <div class="term">
    <label>
      <span>"{term.label} " <b>{words.amount(number, term.unit)}</b></span>
      <EntryField term={term}/>
    </label>
    if term.notch is some(notch) {
      <TermSlider
        term={term}
        number={number}
        notch={notch}
        on.choose={entries.set_number(term, value)}
      />
    }
    <Complaint term={term}/>
  </div>
}
