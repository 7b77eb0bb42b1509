// Says what the reader's size has lost and the nearest size that wins it back, or else where the
// nearest steps are.
import ../choices
import ../rules/carton { Resize }
import ../rules/overrun
import ../rules/shipment { Shipment }
import ../rules/staircase { Stake, is_better }
import ../words

fn tally(plan: Shipment, stake: Stake) -> Text {
  match stake {
    :row => "{plan.cases_per_layer.count} cases to a layer"
    :layer => "{words.layers(plan.layers.count)} of {plan.cases_per_layer.count} cases"
    :truck => words.trucks(plan.trucks())
  }
}

table verb(stake: Stake, is_win: Bool) -> Str {
  :truck | true  => "saves"
  :truck | false => "adds"
  _      | true  => "gains"
  _      | false => "loses"
}

// What going from one shipment to another does, as in "loses 2 layers", or none if it does nothing.
pub fn change(from: Shipment, to: Shipment, stake: Stake) -> Text? {
  is_win = is_better(to, from, stake)
  if not is_win and not is_better(from, to, stake) { return none }
  steps = match stake {
    :row => 1  // Rows can't be counted across a change of pattern.
    :layer => (to.layers.count - from.layers.count).abs()
    :truck => (to.trucks() - from.trucks()).abs()
  }

  deed(stake, is_win, steps: steps)
}

fn deed(stake: Stake, is_win: Bool, steps: Int = 1) -> Text {
  "{verb(stake, is_win)} {if steps == 1 { "a {stake.name}" } else { "{steps} {stake.name}s" }}"
}

pub view Advice(stake: Stake) {
  (yours, todays) = (choices.yours, choices.todays)
  is_lost = is_better(todays, yours, stake)
  win = choices.stairs.nearest_win(yours, stake)

  // The tabindex catches the focus when a button takes its own sentence away.
  <div class="advice" class.lost={is_lost} tabindex="-1">
    if is_lost and change(todays, yours, stake) is some(loss) {
      <p>
        <strong>"Your box {loss}."</strong> " Today’s ships with {tally(todays, stake)}."
        if stake == :row and win is some(fitting) { <Overrun fitting={fitting}/> }
      </p>
      is_partial = win is some(better) and is_better(todays, better, stake)
      <Offer
        stake={stake}
        effect={if is_partial { "wins part of it back" } else { "wins it back" }}
        plan={win}
      />
      if is_partial {
        <Offer
          stake={stake}
          effect="wins it all back"
          plan={choices.stairs.nearest_match(yours, todays, stake)}
        />
      }
    } else {
      <Offer
        stake={stake}
        effect={deed(stake, false)}
        plan={choices.stairs.nearest_loss(yours, stake)}
        is_win={false}
      />
      <Offer stake={stake} effect={deed(stake, true)} plan={win}/>
    }
  </div>
}

view Overrun(fitting: Shipment) {
  line = overrun.worst_line(fitting.layer, choices.yours.layer.piece) else return
  sum = line.sizes.map(size => "{size}").join(" + ")

  " End to end, your cases would need {sum} = {words.mm(line.sizes.sum())}, which is "
  <strong>"{words.mm(line.excess())} too much"</strong> "."
}

view Offer(stake: Stake, effect: Str, plan: Shipment?, is_win: Bool = true) {
  <p>
    if plan is some(offered) {
      "The nearest {choices.side.name} that {effect} is "
      if is_win {
        <Win plan={offered}>", with {tally(offered, stake)}"</Win>
      } else {
        <SizeLink resize={offered.resize}/> ", with {tally(offered, stake)}."
      }
    } else {
      "No {choices.side.name} on the chart {effect}."
    }
  </p>
}

// Ends a sentence with a size, what's said for it, and what it would cost the reader. Every size
// that's offered as a win has to be offered this way.
pub view Win(plan: Shipment, if_free: Str = ".", children: view()) {
  costs =
    staircase.costs(choices.yours, plan).filter_map(stake => change(choices.yours, plan, stake))

  <SizeLink resize={plan.resize}/>
  children()
  if costs.is_empty() { {if_free} } else { ", but {words.listed(costs)}." }
}

// entries.stet knows an offered size by its mark.
pub view SizeLink(resize: Resize) {
  <button class="link" data-offered-size on.click={choices.go_to(resize)}>
    {words.mm(resize.size)}
  </button>
}
