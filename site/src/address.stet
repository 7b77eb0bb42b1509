// Keeps the reader's choices in the page's address, so that a reload or a link brings them back.
import browser
import router
import widgets/toasts
import ./faults
import ./rules/carton { Product, Resize, Side }
import ./rules/cases { Cereal, Pack }
import ./rules/limits { HeightLimit }
import ./rules/drafts { Draft }
import ./rules/shipment { Order, Pallet, Terms, TripCost, WeightLimit }

// A link's box is used whole or not at all. Its size was meant for that box, so it goes too.
pub fn read_resize() -> Resize {
  side = Side.from_name(word("side")) else :width
  product: Product = match read_draft().map(drafts.judge) {
    none => :ours
    some(:accepted(box)) => :own(box)
    some(:refused(_)) => return Resize.unchanged(side)
  }

  Resize(side, word("size").to_int() else product.size_today(side), product: product)
}

fn read_draft() -> Draft? {
  if ["name", "box", "grams", "pack"].all(part => router.query(part) is none) { return none }
  (box, pack) = (word("box"), word("pack"))
  (width, rest) = box.cut('x')
  (depth, height) = (rest else "").cut('x')
  (across, deep) = pack.cut('x')
  Draft {
    name: word("name"),
    width,
    depth,
    height: height else "",
    grams: word("grams"),
    across,
    deep: deep else "",
  }
}

// Why the link's box can't be used, if it has one that can't.
fn read_refusal() -> Text? {
  draft = try read_draft()
  :refused(found) = drafts.judge(draft) else return none
  found.map(fault => faults.describe(fault, draft)).join(" ")
}

task report_refusal {
  if read_refusal() is some(reasons) {
    toasts.show(
      "The box in the link couldn’t be used, so the page opened with ours. {reasons}",
      kind: :warning,
      duration: 0s,
    )
  }
}

// A link may have been cut short or mistyped, so each part that doesn't read gets its usual value.
pub fn read_terms() -> Terms {
  usual = Terms {}
  Terms {
    pack: Pack.from_name(word("case")) else usual.pack,
    cereal: Cereal.from_name(word("cereal")) else usual.cereal,
    pallet: Pallet.from_name(word("pallet")) else usual.pallet,
    height_limit: read_height_limit() else usual.height_limit,
    weight_limit: read_weight_limit() else usual.weight_limit,
    order: read_order() else usual.order,
    trip: read_trip() else usual.trip,
  }
}

fn read_height_limit() -> HeightLimit? { HeightLimit.of(try word("ceiling").to_int()) }
fn read_weight_limit() -> WeightLimit? { WeightLimit.of(try word("maxkg").to_int()) }
fn read_order() -> Order? { Order.of(try word("order").to_int()) }
fn read_trip() -> TripCost? { TripCost.of(try word("trip").to_int()) }
fn word(name: Str) -> Text { router.query(name) else "" }

// A refused box stays in the address until something changes, so that it can be corrected there.
pub fn write(resize: Resize, terms: Terms) {
  if resize != read_resize() or terms != read_terms() { router.replace(href(resize, terms)) }
}

// The same, but it leaves no refused box behind.
pub fn write_clean(resize: Resize, terms: Terms) {
  if read_refusal() is none { write(resize, terms) } else { router.replace(href(resize, terms)) }
}

fn href(resize: Resize, terms: Terms) -> Href {
  Terms { pack, cereal, pallet, height_limit, weight_limit, order, trip } = terms
  (side, size) = (resize.side.name, resize.size)
  match resize.product {
    :ours => "?side={side}&size={size}&case={pack.name}&cereal={cereal.name}&pallet={pallet.name}&ceiling={height_limit}&maxkg={weight_limit}&order={order}&trip={trip}"
    :own(box) => "?name={box.name}&box={box.width}x{box.depth}x{box.height}&grams={box.grams}&pack={box.across}x{box.deep}&side={side}&size={size}&pallet={pallet.name}&ceiling={height_limit}&maxkg={weight_limit}&order={order}&trip={trip}"
  }
}

pub fn copy_link(resize: Resize, terms: Terms) {
  write_clean(resize, terms)
  if await Clipboard.write(window.location.href) {
    toasts.show("The link is copied.", kind: :success)
  } else {
    toasts.show(
      "The browser wouldn’t copy the link. You can take it from the address bar.",
      kind: :error,
    )
  }
}
