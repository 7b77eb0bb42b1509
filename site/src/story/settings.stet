// The controls for everything but the carton's size.
import ../choices
import ../paging { PagingGuard }
import ../rules/cases { Cereal, Pack }
import ../rules/numeric_terms { NumericTerm }
import ../rules/shipment { Pallet, Terms }
import ./term { Term }

pub view CerealChoice() {
  <div class="segmented" role="group" aria-label="Cereal">
    for cereal in Cereal.all {
      <button
        class="small"
        aria-pressed={cereal == choices.terms.cereal}
        on.click={choices.set_terms(Terms { ..choices.terms, cereal })}
      >
        {cereal.label}
      </button>
    }
  </div>
}

pub view Settings() {
  terms = choices.terms

  <PagingGuard class="settings">
    if choices.product == :ours {
      <label>
        "Cereal"
        <select
          value={terms.cereal}
          on.change={choices.set_terms(Terms { ..terms, cereal: value })}
        >
          for cereal in Cereal.all { <option value={cereal.name}>{cereal.label}</option> }
        </select>
      </label>
      <label>
        "Case of"
        <select value={terms.pack} on.change={choices.set_terms(Terms { ..terms, pack: value })}>
          for pack in Pack.all { <option value={pack.name}>{pack.count()}</option> }
        </select>
      </label>
    }
    <label>
      "Pallet type"
      <select value={terms.pallet} on.change={choices.set_terms(Terms { ..terms, pallet: value })}>
        for pallet in Pallet.all { <option value={pallet.name}>{pallet.label}</option> }
      </select>
    </label>
    for term in NumericTerm.all { <Term term={term}/> }
  </PagingGuard>
}
