// The controls for everything but the carton's size.
import page
import ../choices
import ../reading
import ../rules/cases { Cereal, Pack }
import ../rules/shipment { Pallet, Terms }
import ./term { Term }

pub view CerealChoice() {
  <div class="segmented" role="group" aria-label="Cereal">
    for cereal in Cereal.all {
      <button
        class="small"
        aria-pressed={cereal == choices.terms.cereal}
        on.click={choices.set_terms(Terms { ..choices.terms, cereal })}
      >
        {cereal.label}
      </button>
    }
  </div>
}

pub view Settings() {
  // A slider or a select keeps the focus after a press, and would take the keys with which she
  // scrolls on. So it only has those if she reached it by Tab.
  var was_pressed = false

  terms = choices.terms

  <div
    class="settings"
    on.pointerdown={@was_pressed = true}
    on.keyup={if event.key == "Tab" { @was_pressed = false }}
    on.keydown={if @was_pressed and not page.exists(".typed:focus") { reading.turn_page(event) }}
  >
    if choices.product == :ours {
      <label>
        "Cereal"
        <select
          value={terms.cereal}
          on.change={choices.set_terms(Terms { ..terms, cereal: value })}
        >
          for cereal in Cereal.all { <option value={cereal.name}>{cereal.label}</option> }
        </select>
      </label>
      <label>
        "Case of"
        <select value={terms.pack} on.change={choices.set_terms(Terms { ..terms, pack: value })}>
          for pack in Pack.all { <option value={pack.name}>{pack.count()}</option> }
        </select>
      </label>
    }
    <label>
      "Pallet type"
      <select value={terms.pallet} on.change={choices.set_terms(Terms { ..terms, pallet: value })}>
        for pallet in Pallet.all { <option value={pallet.name}>{pallet.label}</option> }
      </select>
    </label>
    <Term
      name="Height limit"
      unit={:millimeters}
      number={terms.height_limit}
      least={1600}
      most={2600}
      notch={10}
      on.choose={choices.set_terms(Terms { ..choices.terms, height_limit: value })}
    />
    <Term
      name="Pallet weight limit"
      unit={:kilograms}
      number={terms.weight_limit}
      least={250}
      most={1500}
      on.choose={choices.set_terms(Terms { ..choices.terms, weight_limit: value })}
    />
    <Term
      name="Weekly cartons"
      unit={:cartons}
      number={terms.order}
      least={10_000}
      most={150_000}
      notch={1000}
      on.choose={choices.set_terms(Terms { ..choices.terms, order: value })}
    />
    <Term
      name="Cost of a trip"
      unit={:dollars}
      number={terms.trip}
      least={100}
      most={20_000}
      on.choose={choices.set_terms(Terms { ..choices.terms, trip: value })}
    />
  </div>
}
