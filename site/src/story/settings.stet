// The controls for everything but the carton's size.
import ../choices
import ../rules/cases { Cereal, Pack }
import ../rules/shipment { Pallet, Terms }
import ../words

pub view CerealChoice() {
  <div class="segmented" role="group" aria-label="Cereal">
    for cereal in Cereal.all {
      <button
        class="small"
        aria-pressed={cereal == choices.terms.cereal}
        on.click={choices.set_terms(Terms { ..choices.terms, cereal })}
      >
        {cereal.label}
      </button>
    }
  </div>
}

pub view Settings() {
  terms = choices.terms

  <div class="settings">
    <label>
      "Cereal"
      <select value={terms.cereal} on.change={choices.set_terms(Terms { ..terms, cereal: value })}>
        for cereal in Cereal.all { <option value={cereal.name}>{cereal.label}</option> }
      </select>
    </label>
    <label>
      "Case of"
      <select value={terms.pack} on.change={choices.set_terms(Terms { ..terms, pack: value })}>
        for pack in Pack.all { <option value={pack.name}>{pack.count()}</option> }
      </select>
    </label>
    <label>
      "Pallet type"
      <select value={terms.pallet} on.change={choices.set_terms(Terms { ..terms, pallet: value })}>
        for pallet in Pallet.all { <option value={pallet.name}>{pallet.label}</option> }
      </select>
    </label>
    <label class="half">
      <span>"Height limit " <b>{words.mm(terms.height_limit)}</b></span>
      <input
        type="range"
        aria-label="Height limit"
        min="1600"
        max="2600"
        step="10"
        value={terms.height_limit}
        on.input={choices.set_terms(Terms { ..terms, height_limit: value })}
      />
    </label>
    <label class="half">
      <span>"Weekly cartons " <b>{terms.order.with_commas()}</b></span>
      <input
        type="range"
        aria-label="Weekly cartons"
        min="10000"
        max="150000"
        step="1000"
        value={terms.order}
        on.input={choices.set_terms(Terms { ..terms, order: value })}
      />
    </label>
  </div>
}
