// The last chapter, where the reader sets her own terms.
import browser
import widgets/toasts
import ../address
import ../box_form { OwnBoxButton }
import ../choices
import ../paging
import ./entries
import ./ledger { Ledger }
import ./settings { Settings }

fn copy_link() {
  address.write(choices.resize, choices.terms)
  if await Clipboard.write(window.location.href) {
    toasts.show("The link is copied.", kind: :success)
  } else {
    toasts.show(
      "The browser wouldn’t copy the link. You can take it from the address bar.",
      kind: :error,
    )
  }

  entries.repeat_hidden_complaints()
}

fn start_over() {
  choices.start_over()
  entries.clear_complaints()
  paging.forget_press()
}

pub view TermsChapter() {
  <section id="terms">
    <h2>"Now move the edges"</h2>
    <p>
      "Another {if choices.product == :ours { "case, pallet" } else { "pallet" }} or ceiling builds a different staircase. Can you get your box onto fewer trucks?"
    </p>
    <Settings/>
    <Ledger/>
    <div class="row">
      <button class="primary" on.click={await copy_link()}>"Copy a link to this box"</button>
      <OwnBoxButton/>
      <button class="start-over" on.click={start_over()}>"Start over"</button>
    </div>
    <footer>
      if choices.product == :ours { "The brand and the figures are made up. " }
      "“Today” is today’s box under your settings. "
      "Cases stay upright, pallets aren’t stacked on each other, "
      "and only the order’s last pallet may end in part of a layer, unless one whole layer is over the weight limit. "
      "A short last pallet counts by its real weight, and rides on the truck before if that has a free place and can bear it."
    </footer>
  </section>
}
