// Says what the reader's size has lost and the nearest size that wins it back, or else where the
// nearest steps are.
import ../choices
import ../rules/overrun
import ../rules/shipment { Shipment }
import ../rules/staircase { Stake, is_better }
import ../words

fn tally(plan: Shipment, stake: Stake) -> Text {
  match stake {
    :row => "{plan.layer.count()} cases to a layer"
    :layer => "{plan.layers.count} layers of {plan.layer.count()} cases"
    :truck => words.trucks(plan.trucks())
  }
}

table losing(stake: Stake) -> Str {
  :row   => "loses a row"
  :layer => "loses a layer"
  :truck => "adds a truck"
}

table winning(stake: Stake) -> Str {
  :row   => "gains a row"
  :layer => "gains a layer"
  :truck => "saves a truck"
}

pub view Advice(stake: Stake) {
  (yours, todays) = (choices.yours, choices.todays)
  is_lost = is_better(todays, yours, stake)
  win = choices.stairs.nearest_win(yours, stake)

  // The tabindex catches the focus when a button takes its own sentence away.
  <div class="advice" class.lost={is_lost} tabindex="-1">
    if is_lost {
      <p>
        <strong>"Your box {losing(stake)}."</strong> " Today’s ships with {tally(todays, stake)}."
        if stake == :row and win is some(fitting) { <Overrun fitting={fitting}/> }
      </p>
      is_partial = win is some(better) and is_better(todays, better, stake)
      <Offer
        stake={stake}
        deed={if is_partial { "wins one step back" } else { "wins it back" }}
        plan={win}
      />
    } else {
      <Offer stake={stake} deed={losing(stake)} plan={choices.stairs.nearest_loss(yours, stake)}/>
      <Offer stake={stake} deed={winning(stake)} plan={win}/>
    }
  </div>
}

view Overrun(fitting: Shipment) {
  line = overrun.worst_line(fitting.layer, choices.yours.layer.piece) else return
  sum = line.sizes.map(size => "{size}").join(" + ")

  " End to end, your cases would need {sum} = {words.mm(line.sizes.sum())}, which is "
  <strong>"{words.mm(line.excess())} too much"</strong> "."
}

view Offer(stake: Stake, deed: Str, plan: Shipment?) {
  <p>
    if plan is some(offered) {
      "The nearest {choices.side.name} that {deed} is "
      <SizeLink size={offered.resize.size}/>
      ", with {tally(offered, stake)}."
    } else {
      "No {choices.side.name} on the chart {deed}."
    }
  </p>
}

pub view SizeLink(size: Int) {
  <button class="link" on.click={choices.set_size(size)}>{words.mm(size)}</button>
}
