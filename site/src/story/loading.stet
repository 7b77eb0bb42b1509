// The chapters on loading a pallet.
import ../choices
import ../rules/patterns { Pattern }
import ./pattern_list { PatternList }

table arrangement(pattern: Pattern) -> Str {
  :straight   => "in straight rows"
  :turned     => "all turned sideways"
  :two_blocks => "in a straight block and a turned one"
  :pinwheel   => "in four blocks that chase each other around the middle"
}

pub view LayerChapter() {
  (layer, deck) = (choices.yours.layer, choices.terms.pallet.deck())

  <section id="layer">
    <h2>"The pallet won’t stretch"</h2>
    <p>
      "It’s {deck.length.with_commas()} × {deck.width.with_commas()} mm, and no case may hang over its edge, so a layer is limited by "
      <b>"floor space"</b> ". The best of four patterns holds " <b>"{layer.count()} cases"</b>
      ", {arrangement(choices.yours.pattern)}, and leaves "
      <b>"{layer.bare_percent()}%"</b>
      " of the pallet bare."
    </p>
    <PatternList shipment={choices.yours}/>
  </section>
}
