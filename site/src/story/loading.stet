// The chapters on loading a pallet.
import ../choices
import ../rules/patterns { Pattern }
import ../rules/shipment { Shipment }
import ../words
import ./advice { Advice }
import ./gauge { Gauge }
import ./pattern_list { PatternList }

table arrangement(pattern: Pattern) -> Str {
  :straight     => "in straight rows"
  :turned       => "all turned sideways"
  :two_blocks   => "in a straight block and a turned one"
  :three_blocks => "in three blocks, some straight and some turned"
  :pinwheel     => "in four blocks that chase each other around the middle"
}

pub view LayerChapter() {
  (layer, deck) = (choices.yours.layer, choices.terms.pallet.deck())
  (cases, arranged) = (choices.yours.cases_per_layer, arrangement(choices.yours.pattern))

  <section id="layer">
    <h2>"The pallet won’t stretch"</h2>
    <p>
      "It’s {deck.length.with_commas()} × {deck.width.with_commas()} mm, and no case may hang over its edge"
      if cases.limits.has(:weight) {
        ". The best of five patterns has places for {layer.count()} cases, {arranged}. "
        "The pallet may weigh no more than {words.kg(choices.terms.max_pallet_grams())}, so a layer is limited by "
        <b>{words.limit_names(cases)}</b> ". It holds " <b>"{cases.count} cases"</b>
      } else {
        ", so a layer is limited by " <b>"floor space"</b> ". The best of five patterns holds "
        <b>"{cases.count} cases"</b> ", {arranged}"
      }
      ", and leaves "
      <b>"{layer.bare_percent(cases.count)}%"</b>
      " of the pallet bare."
    </p>
    <PatternList shipment={choices.yours}/>
    <Advice stake={:row}/>
  </section>
}

pub view PalletChapter() {
  yours = choices.yours

  <section id="pallet">
    <h2>"Layers come whole"</h2>
    <p>
      "The stack reaches "
      <b>{words.layers(yours.layers.count)}</b>
      ", or "
      <b>"{yours.cases_per_pallet()} cases"</b>
      ", and is limited by "
      <b>{words.limit_names(yours.layers)}</b>
      ". With one more it would {overload(yours)}."
    </p>
    <Gauge
      limit={:height}
      capacity={yours.layers}
      used={yours.pallet_height()}
      allowed={yours.terms.height_limit}
    />
    <Gauge
      limit={:weight}
      capacity={yours.layers}
      used={yours.pallet_grams()}
      allowed={yours.terms.max_pallet_grams()}
    />
    <Advice stake={:layer}/>
  </section>
}

fn overload(plan: Shipment) -> Text {
  height = "stand {words.mm(plan.pallet_height() + plan.case.height)} tall"
  weight = "weigh {words.kg(plan.pallet_grams() + plan.cases_per_layer.count * plan.case.grams)}"
  plan.layers.limits.map(limit => if limit == :height { height } else { weight }).join(" and ")
}
