// What the reader has chosen, and the shipments that follow from it.
import ./address
import ./rules/carton { Resize, Side }
import ./rules/own_box { OwnBox }
import ./rules/shipment { Terms }
import ./rules/staircase { Staircase }

pub var resize = address.read_resize()
pub var terms = address.read_terms()

pub live product = @resize.product
pub live side = @resize.side
pub live yours = shipment.plan(@resize, @terms)
pub live todays = shipment.plan(Resize.unchanged(@side, product: @product), @terms)
pub live stairs = Staircase(@side, @terms, product: @product)

// The story compares these with the chart's steps, so they have to be on it.
tested claim @stairs.steps[@resize.size - @resize.smallest()] == @yours
tested claim @stairs.steps[@resize.size_today() - @resize.smallest()] == @todays

// Browsers limit how often an address may change, so this waits for a pause in the dragging. A
// link's refused box stays there until something changes, so that it can be corrected.
task update_address {
  restart on @resize, @terms

  await sleep(300ms)
  address.write(@resize, @terms, keeps_refused_box: true)
}

pub fn set_size(size: Int) { @resize = Resize(@side, size, product: @product) }

pub fn go_to(chosen: Resize) { @resize = chosen }

pub fn set_terms(chosen: Terms) { @terms = chosen }

pub fn use_box(box: OwnBox) { @resize = Resize.unchanged(@side, product: :own(box)) }

pub fn start_over() {
  @resize = Resize.unchanged(:width)
  @terms = Terms {}
  address.write(@resize, @terms)
}

// Each side starts over from today's carton, so that only one change is in play at a time.
pub fn choose_side(chosen: Side) {
  if chosen != @side { @resize = Resize.unchanged(chosen, product: @product) }
}
