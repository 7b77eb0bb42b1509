// Chooses which side to drag, and nudges it a millimeter at a time.
import icons { Icon }
import ./choices
import ./rules/carton { Side }
import ./words

pub view SizeControls() {
  (side, size, change) = (choices.side, choices.resize.size, choices.resize.change())

  <div class="size-controls">
    <div class="segmented" role="group" aria-label="Side to drag">
      for choice in Side.all {
        <button class="small" aria-pressed={choice == side} on.click={choices.choose_side(choice)}>
          {words.capitalized(choice.name)}
        </button>
      }
    </div>
    <div class="nudge">
      <button
        class="icon small"
        aria-label="1 mm less"
        disabled={size == choices.resize.smallest()}
        on.click={choices.set_size(size - 1)}
      >
        <Icon name={icons.minus}/>
      </button>
      <p id="size">
        <b>{words.mm(size)}</b> " "
        <small>
          if change == 0 { "today" } else { {words.signed(change)} }
        </small>
      </p>
      <button
        class="icon small"
        aria-label="1 mm more"
        disabled={size == choices.resize.largest()}
        on.click={choices.set_size(size + 1)}
      >
        <Icon name={icons.plus}/>
      </button>
      <button
        class="icon small ghost"
        aria-label="Back to today's size"
        disabled={change == 0}
        on.click={choices.set_size(choices.resize.size_today())}
      >
        <Icon name={icons.rotate_ccw}/>
      </button>
    </div>
  </div>
}
