// The staircase chart, which is also the slider that sets the carton's size.
import ./choices
import ./rules/carton { Side }
import ./rules/flags
import ./rules/staircase { Cliff, Stake, Staircase }
import ./scrubber { Scrubber }
import ./words

live cliffs = choices.stairs.cliffs()
live counts = choices.stairs.steps.map(step => step.cases_per_pallet())
live lowest = @counts.min() else panic("a staircase has steps")
live highest = @counts.max() else panic("a staircase has steps")

// Positions are percentages of the chart. Each size has a column of its own, this wide.
live column = 100.0 / F64(@counts.size)

fn left_of(size: Int) -> F64 { F64(size - choices.stairs.smallest()) * @column }
fn middle_of(size: Int) -> F64 { left_of(size) + @column / 2.0 }
fn edge_of(cliff: Cliff) -> F64 { left_of(max(cliff.kept_at, cliff.lost_at)) }

fn level_of(count: Int) -> F64 {
  if @highest == @lowest { return 50.0 }
  10.0 + 75.0 * F64(@highest - count) / F64(@highest - @lowest)
}

live outline = "M"
  + choices.stairs.steps
    .map(step => {
      (size, y) = (step.resize.size, level_of(step.cases_per_pallet()).to_fixed(1))
      "{left_of(size).to_fixed(2)} {y}H{left_of(size + 1).to_fixed(2)}"
    })
    .join("L")

pub view Chart() {
  <div class="chart">
    <div class="legend">
      <span class="y-title">"Cases on a pallet"</span>
      <span>{words.capitalized(choices.side.name)}</span>
      <span class="stake-row">"Row lost at"</span>
      <span class="stake-layer">"Layer lost at"</span>
      <span>"Trucks"</span>
    </div>
    <Scrubber surface={:chart}>
      <div class="lanes">
        <Plot/>
        <Slider side={choices.side}/>
        <Flags stake={:row}/>
        <Flags stake={:layer}/>
        <Stretches/>
      </div>
    </Scrubber>
  </div>
}

view Plot() {
  (size, count) = (choices.resize.size, choices.yours.cases_per_pallet())

  <div class="plot">
    <svg
      viewBox="0 0 100 100"
      preserveAspectRatio="none"
      role="img"
      aria-label="A staircase that runs between {@lowest} and {@highest} cases on a pallet"
    >
      <path class="under-stairs" d="{@outline}V100H0Z"/>
      for i, cliff in @cliffs key i {
        <path class="guide stake-{cliff.stake.name}" d="M{edge_of(cliff)} 0V100"/>
      }
      <path class="stairs" d={@outline}/>
    </svg>
    <span class="tick" style.top="{level_of(@highest)}%">{@highest}</span>
    <span class="tick" style.top="{level_of(@lowest)}%">{@lowest}</span>
    <span class="cursor" style.left="{middle_of(size)}%" style.top="{level_of(count)}%">
      <b>{count}</b>
    </span>
  </div>
}

// The input serves the keyboard and screen readers. The pointer is handled by the whole chart, so
// the thumb is drawn here, where it lines up with the chart's columns.
view Slider(side: Side) {
  <div class="slider">
    <input
      key={(side, choices.stairs.smallest(), choices.stairs.largest())}
      type="range"
      aria-label="{words.capitalized(side.name)} in millimeters"
      min={choices.stairs.smallest()}
      max={choices.stairs.largest()}
      value={choices.resize.size}
      on.input={choices.set_size(value)}
    />
    <span class="first">{words.mm(choices.stairs.smallest())}</span>
    <span class="today" style.left="{middle_of(choices.resize.size_today())}%">"today"</span>
    <span class="last">{words.mm(choices.stairs.largest())}</span>
    <span class="thumb" style.left="{middle_of(choices.resize.size)}%"></span>
  </div>
}

// A flag stands on each cliff, and flies toward the side where the row or the layer is lost.
view Flags(stake: Stake) {
  hoisted = flags.hoist(@cliffs.filter(cliff => cliff.stake == stake), choices.resize)

  <ul class="flags stake-{stake.name}" aria-label="Sizes that lose a {stake.name}">
    for i, flag in hoisted.sorted_by(flag => flag.cliff.kept_at + flag.cliff.lost_at) key i {
      (pole, is_leftward) = (edge_of(flag.cliff), flag.cliff.lost_at < flag.cliff.kept_at)
      <li
        class.leftward={is_leftward}
        style.left="{pole}%"
        style.--room="{F64(flag.room) * @column / 2.0}cqw"
        style.--to-end="{if is_leftward { pole } else { 100.0 - pole }}cqw"
      >
        <div><span>{flag.cliff.lost_at}</span></div>
      </li>
    }
  </ul>
}

view Stretches() {
  usual = choices.todays.trucks()

  <ul class="stretches" aria-label="Trucks for the order">
    for i, stretch in choices.stairs.stretches() key i {
      <li
        class.worse={stretch.trucks > usual}
        class.better={stretch.trucks < usual}
        style.width="{F64(stretch.last - stretch.first + 1) * @column}%"
        aria-label="{words.trucks(stretch.trucks)} from {stretch.first} to {stretch.last} mm"
      >
        <span class="digits-{"{stretch.trucks}".size}">{stretch.trucks}</span>
      </li>
    }
  </ul>
}
