import test_tabs { BoundingBox, BrowserTab, css, open_tab }
import ../samples

with test_tabs

// Neighbors touch, so this leaves out a tenth of a pixel all around.
fn core_of(box: BoundingBox) -> BoundingBox {
  BoundingBox { x: box.x + 0.1, y: box.y + 0.1, width: box.width - 0.2, height: box.height - 0.2 }
}

fn count_in(text: Text) -> Int {
  if text == "No room" { 0 } else { text.to_int() else panic("{text} isn't a count") }
}

fn expect_true_list(tab: BrowserTab, plan: Shipment) {
  counts = tab.texts(css(".patterns b")).map(count_in)
  expect counts.max() == plan.layer.count()
  expect tab.texts(css(".patterns [aria-current] b")) == ["{plan.layer.count()}"]

  decks = tab.bounding_boxes(css(".patterns svg"))
  for i, pattern in Pattern.all {
    rectangles = css(".pattern-{pattern.name} rect")
    expect tab.count(rectangles) == counts[i]
    if counts[i] == 0 { continue }
    (cases, deck) = (tab.bounding_boxes(rectangles).map(core_of), decks[i])
    for done, case in cases {
      expect not cases[..done].any(other => other.overlaps(case))
      expect deck.x <= case.x and case.x + case.width <= deck.x + deck.width
      expect deck.y <= case.y and case.y + case.height <= deck.y + deck.height
    }
  }
}

test "each pattern is drawn with its count and no overlap, and the marked one holds the most" {
  set_time_limit(120s)
  samples.show(samples.every_kind, :layer, expect_true_list)
}

test "each pattern's name fits its place in the list, however narrow the story is" {
  tab = open_tab("/?size=196")
  for (width, height) in [(320, 568), (568, 320), (896, 600), (1360, 800)] {
    tab.resize(width, height)
    for pattern in Pattern.all {
      expect not tab.overflows_horizontally(css(".pattern-{pattern.name}"))
    }
  }
}
