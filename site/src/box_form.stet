// The form in which a client gives her own box.
import widgets/dialog
import ./choices
import ./faults
import ./rules/drafts { Draft, Fault, Figure, longest_name }
import ./words

var is_open = false

// Where Apply or Cancel has just been clicked. The form goes at once, so a shield stays at that
// spot to take the rest of a double click.
var shield: (F64, F64)? = none

action raise_shield(click: PointerEvent) {
  restart if running

  @shield = if click.click_count > 0 { (click.client_x, click.client_y) } else { none }
  await sleep(500ms)
  @shield = none
}

pub view OwnBoxButton() {
  <button aria-haspopup="dialog" on.click={@is_open = true}>"Use your own box"</button>
}

// It's a dialog, so the stage can't cover it.
pub view BoxDialog() {
  if @is_open {
    // A stray click outside mustn't throw her typing away, as it would with a plain Dialog.
    <dialog.AlertDialog role="dialog" aria-labelledby="box-title" on.close={@is_open = false}>
      <BoxForm/>
    </dialog.AlertDialog>
  } else if @shield is some((x, y)) {
    <div class="shield" style.left="{x}px" style.top="{y}px" on.mousedown.prevent={}></div>
  }
}

fn todays_figures() -> Draft {
  (product, packing) = (choices.product, choices.todays.packing())
  Draft {
    name: if product is :own(box) { box.name } else { "My box" },
    width: "{product.size_today(:width)}",
    depth: "{product.size_today(:depth)}",
    height: "{product.size_today(:height)}",
    grams: "{packing.grams}",
    across: "{packing.across}",
    deep: "{packing.deep}",
  }
}

view BoxForm() {
  var draft = todays_figures()

  // What was wrong when she last applied the form.
  var found: List<Fault> = []
  var complaints: List<Text> = []

  fn apply() {
    match drafts.judge(@draft) {
      :accepted(box) => {
        choices.use_box(box)
        @is_open = false
      }
      :refused(refusal) => {
        @found = refusal
        @complaints = refusal.map(fault => faults.describe(fault, @draft))
        Window.scroll_into_view("box-faults")
      }
    }
  }

  <form on.submit={apply()}>
    <h2 id="box-title">"Your own box"</h2>
    <label>
      "Name"
      <input
        autocomplete="off"
        aria-label="Name"
        aria-describedby="hint-name"
        aria-invalid={@found.has(:name)}
        value={edit @draft.name}
      />
      <small id="hint-name">"1 to {longest_name} characters"</small>
    </label>
    <div class="figures">
      <Field figure={:width} found={@found} typed={edit @draft.width}/>
      <Field figure={:depth} found={@found} typed={edit @draft.depth}/>
      <Field figure={:height} found={@found} typed={edit @draft.height}/>
      <Field figure={:grams} found={@found} typed={edit @draft.grams}/>
      <Field figure={:across} found={@found} typed={edit @draft.across}/>
      <Field figure={:deep} found={@found} typed={edit @draft.deep}/>
    </div>
    if not @complaints.is_empty() {
      <div id="box-faults" role="alert">
        <b>"Nothing has changed yet."</b>
        <ul>
          for i, complaint in @complaints key i { <li>{complaint}</li> }
        </ul>
      </div>
    }
    <footer>
      <button
        type="button"
        on.click={
          raise_shield(event)
          @is_open = false
        }
      >
        "Cancel"
      </button>
      <button class="primary" on.click={raise_shield(event)}>"Apply"</button>
    </footer>
  </form>
}

// The field holds text, so that the browser neither rounds an entry nor stops at the first bad one.
view Field(figure: Figure, found: List<Fault>, edit typed: Text) {
  name = words.capitalized(faults.label(figure))

  <label>
    {name}
    <input
      inputmode="numeric"
      autocomplete="off"
      aria-label={name}
      aria-describedby="hint-{figure.name}"
      aria-invalid={found.has(:figure(figure))}
      value={edit @typed}
    />
    <small id="hint-{figure.name}">{faults.range(figure)}</small>
  </label>
}
