// One line under the picture that sums up what the reader's size has done.
import ./choices
import ./rules/shipment { Shipment }
import ./rules/staircase { Stake, is_better }
import ./story/advice { Win }
import ./words

// What has changed since today, as in ["loses a row", "adds a truck"].
live changes = Stake.all.filter_map(stake => advice.change(choices.todays, choices.yours, stake))

live first_loss = Stake.all.first_where(stake => is_better(choices.todays, choices.yours, stake))

live summary = match @changes {
  [] if choices.resize.change() == 0 => "This is today’s box. Drag it, or drag the chart."
  [] => "Every count is the same as today."
  else => "This box {words.listed(@changes)}."
}

// Lost layers and trucks are counted, but any loss of cases from a layer is called "a row".
fn prize(win: Shipment, stake: Stake) -> Text {
  if stake == :row and is_better(choices.todays, win, :row) { return "part of the row" }
  "a {stake.name}"
}

pub view Verdict() {
  <p id="verdict" role="status" tabindex="-1">
    <strong class.costly={is_better(choices.todays, choices.yours, :truck)}>{@summary}</strong>
    if @first_loss is some(stake)
        and choices.stairs.nearest_win(choices.yours, stake) is some(win) {
      " " <span><Win plan={win}>" wins {prize(win, stake)} back"</Win></span>
    }
  </p>
}
