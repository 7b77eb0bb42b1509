// Keeps the reader's choices in the page's address, so that a reload or a link brings them back.
import browser
import router
import widgets/toasts
import ./rules/carton { Resize, Side }
import ./rules/cases { Cereal, Pack }
import ./rules/limits { HeightLimit }
import ./rules/shipment { Order, Pallet, Terms, TripCost }

// A link may have been cut short or mistyped, so each part that doesn't read gets its usual value.
pub fn read_resize() -> Resize {
  side = Side.from_name(word("side")) else :width
  Resize(side, word("size").to_int() else Resize.unchanged(side).size)
}

pub fn read_terms() -> Terms {
  usual = Terms {}
  Terms {
    pack: Pack.from_name(word("case")) else usual.pack,
    cereal: Cereal.from_name(word("cereal")) else usual.cereal,
    pallet: Pallet.from_name(word("pallet")) else usual.pallet,
    height_limit: read_height_limit() else usual.height_limit,
    order: read_order() else usual.order,
    trip: read_trip() else usual.trip,
  }
}

fn read_height_limit() -> HeightLimit? { HeightLimit.of(try word("ceiling").to_int()) }
fn read_order() -> Order? { Order.of(try word("order").to_int()) }
fn read_trip() -> TripCost? { TripCost.of(try word("trip").to_int()) }
fn word(name: Str) -> Text { router.query(name) else "" }

pub fn write(resize: Resize, terms: Terms) {
  if resize == read_resize() and terms == read_terms() { return }
  Terms { pack, cereal, pallet, height_limit, order, trip } = terms
  router.replace(
    "?side={resize.side.name}&size={resize.size}&case={pack.name}&cereal={cereal.name}&pallet={pallet.name}&ceiling={height_limit}&order={order}&trip={trip}"
  )
}

pub fn copy_link(resize: Resize, terms: Terms) {
  write(resize, terms)
  if await Clipboard.write(window.location.href) {
    toasts.show("The link is copied.", kind: :success)
  } else {
    toasts.show(
      "The browser wouldn’t copy the link. You can take it from the address bar.",
      kind: :error,
    )
  }
}
