import test_tabs { BrowserTab, css, open_tab }
import ../measures { expect_apart_inside }
import ../samples

with test_tabs

fn count_in(text: Text) -> Int {
  if text == "No room" { 0 } else { text.to_int() else panic("{text} isn't a count") }
}

fn expect_true_list(tab: BrowserTab, plan: Shipment) {
  counts = tab.texts(css(".patterns b")).map(count_in)
  expect counts.max() == plan.layer.count()
  expect tab.texts(css(".patterns [aria-current] b")) == ["{plan.layer.count()}"]

  decks = tab.bounding_boxes(css(".patterns svg"))
  for i, pattern in Pattern.all {
    rectangles = css(".pattern-{pattern.name} rect")
    expect tab.count(rectangles) == counts[i]
    if counts[i] == 0 { continue }
    expect_apart_inside(tab.bounding_boxes(rectangles), decks[i], rim: 0.1)
  }
}

test "each pattern is drawn with its count and no overlap, and the marked one holds the most" {
  set_time_limit(120s)
  samples.show(samples.every_kind, :layer, expect_true_list)
}

test "each pattern's name fits its place in the list, however narrow the story is" {
  tab = open_tab("/?size=196")
  for (width, height) in [(320, 568), (568, 320), (896, 600), (1360, 800)] {
    tab.resize(width, height)
    for pattern in Pattern.all {
      expect not tab.overflows_horizontally(css(".pattern-{pattern.name}"))
    }
  }
}
