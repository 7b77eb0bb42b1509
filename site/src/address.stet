// Keeps the reader's choices in the page's address, so that a reload or a link brings them back.
import router
import web
import widgets/toasts
import ./faults
import ./rules/carton { Product, Resize, Side }
import ./rules/cases { Cereal, Pack }
import ./rules/drafts { Draft }
import ./rules/numeric_terms { NumericTerm }
import ./rules/shipment { Pallet, Terms }

// A link's box is used whole or not at all. Its size was meant for that box, so it goes too.
pub fn read_resize() -> Resize {
  side = Side.from_name(word("side")) else :width
  product: Product = match read_draft().map(drafts.judge) {
    none => :ours
    some(:accepted(box)) => :own(box)
    some(:refused(_)) => return Resize.unchanged(side)
  }

  Resize(side, word("size").to_int() else product.size_today(side), product: product)
}

fn read_draft() -> Draft? {
  if ["name", "box", "grams", "pack"].all(part => router.query(part) is none) { return none }
  (box, pack) = (word("box"), word("pack"))
  (width, rest) = box.cut('x')
  (depth, height) = (rest else "").cut('x')
  (across, deep) = pack.cut('x')
  Draft {
    name: word("name"),
    width,
    depth,
    height: height else "",
    grams: word("grams"),
    across,
    deep: deep else "",
  }
}

// Why the link's box can't be used, if it has one that can't.
fn read_refusal() -> Text? {
  draft = try read_draft()
  :refused(found) = drafts.judge(draft) else return none
  found.map(fault => faults.describe(fault, draft)).join(" ")
}

task report_refusal {
  if read_refusal() is some(reasons) {
    toasts.show(
      "The box in the link couldn’t be used, so the page opened with ours. {reasons}",
      kind: :warning,
      duration: 0s,
    )
  }
}

// A link may have been cut short or mistyped, so each part that doesn't read gets its usual value.
pub fn read_terms() -> Terms {
  usual = Terms {}
  var terms = Terms {
    pack: Pack.from_name(word("case")) else usual.pack,
    cereal: Cereal.from_name(word("cereal")) else usual.cereal,
    pallet: Pallet.from_name(word("pallet")) else usual.pallet,
  }

  for term in NumericTerm.all {
    number = word(term.query).to_int() else continue
    terms = terms.changed(term, number) else continue
  }

  terms
}

fn word(name: Str) -> Text { router.query(name) else "" }

// An address that already gives these choices is left alone. One with a refused box may give them
// too, but it's written afresh unless the caller `keeps_refused_box`.
pub fn write(resize: Resize, terms: Terms, keeps_refused_box: Bool = false) {
  is_current = resize == read_resize() and terms == read_terms()
  if is_current and (keeps_refused_box or read_refusal() is none) { return }
  router.replace(href(resize, terms))
}

fn href(resize: Resize, terms: Terms) -> Href {
  (side, size) = (resize.side.name, resize.size)
  var link: Href = match resize.product {
    :ours => "?side={side}&size={size}&case={terms.pack.name}&cereal={terms.cereal.name}"
    :own(box) => "?name={box.name}&box={box.width}x{box.depth}x{box.height}&grams={box.grams}&pack={box.across}x{box.deep}&side={side}&size={size}"
  }

  link = "{link}&pallet={terms.pallet.name}"
  for term in NumericTerm.all {
    link = web.with_query_param(link, term.query, "{terms.number(term)}")
  }

  link
}
