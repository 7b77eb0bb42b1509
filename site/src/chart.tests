import test_tabs { BoundingBox, BrowserTab, css, open_tab }
import ./rules/shipment { Terms }
import ./samples

with test_tabs

const lanes = css(".lanes")

// The middle of a width's column. There are 71 of them, from 160 mm to 230.
fn x_of(tab: BrowserTab, width: Int) -> F64 {
  tab.bounding_box(lanes).width * (F64(width - 160) + 0.5) / 71.0
}

test "the chart marks each size that loses a row or a layer, and the trucks between them" {
  tab = open_tab("/")
  tab.click("Depth")
  expect tab.texts(css(".flags.stake-row li")) == ["41", "49", "54"]
  expect tab.texts(css(".flags.stake-layer .leftward")) == ["38", "45", "52", "59"]
  expect tab.count(css(".flags.stake-row .leftward")) == 0
  expect tab.texts(css(".stretches li")) == ["5", "4", "5", "4", "5", "4", "6", "5"]
  expect tab.texts(css(".stretches .worse")) == ["5", "5", "5", "6", "5"]
  expect tab.texts(css(".tick")) == ["72", "48"]
}

test "the line steps down from 70 cases to 63 between 48 and 49 mm" {
  tab = open_tab("/")
  tab.click("Depth")

  // 49 mm begins 13 columns into 27. From 72 cases at 10, each case is 75 / 24 further down.
  line = tab.attribute(css("path.stairs"), "d") else ""
  expect line.contains("L44.44 16.3H48.15L48.15 38.1H51.85")
  tab.type("Depth in millimeters", "49")
  expect tab.texts(css(".cursor")) == ["63"]
}

test "dragging along the chart sets the size, until the pointer lets go" {
  tab = open_tab("/")
  tab.point_at(lanes, x_of(tab, 170), 30.0)
  expect tab.texts(css("#size b")) == ["193 mm"]
  tab.pointer_down()
  expect tab.texts(css("#size b")) == ["170 mm"]
  tab.point_at(lanes, -60.0, 30.0)
  expect tab.texts(css("#size b")) == ["160 mm"]
  tab.point_at(lanes, x_of(tab, 196), 30.0)
  tab.pointer_up()
  tab.point_at(lanes, x_of(tab, 220), 30.0)
  expect tab.texts(css("#size b")) == ["196 mm"]
  tab.press("left")
  expect tab.texts(css("#size b")) == ["195 mm"]
}

test "a flag stands between the size that keeps its row and the size that loses it" {
  tab = open_tab("/")
  pole = tab.bounding_box(css(".flags.stake-row li", text: "196")).x - tab.bounding_box(lanes).x
  expect x_of(tab, 195) < pole < x_of(tab, 196)
}

test "the thumb, the cursor and the stretch of trucks all line up with the size" {
  tab = open_tab("/?size=196")
  x = tab.bounding_box(lanes).x + x_of(tab, 196)
  for mark in tab.bounding_boxes(css(".thumb, .cursor")) {
    expect (mark.x + mark.width / 2.0 - x).abs() < 1.0
  }

  last_stretch = tab.bounding_box(css(".stretches li:last-child"))
  expect x_of(tab, 195) < last_stretch.x - tab.bounding_box(lanes).x < x_of(tab, 196)
}

// A number with no room is still there for screen readers, so this goes by its size.
fn is_legible(number: BoundingBox) -> Bool { number.width > 10.0 }

test "a close neighbor doesn't take the number from the flag that's nearest the reader" {
  tab = open_tab("/?side=width&case=eight")
  tab.resize(each(1360, 375), 800)
  expect is_legible(tab.bounding_box(css(".flags.stake-row span", text: "196")))
  expect is_legible(tab.bounding_box(css(".flags.stake-layer span", text: "191")))
}

fn expect_legible_flags(tab: BrowserTab, stake: Stake, size: Int) {
  (chart, line) = (tab.bounding_box(lanes), ".flags.stake-{stake.name}")
  distances =
    tab.texts(css("{line} li")).filter_map(text => text.to_int()).map(at => (at - size).abs())
  numbers = tab.bounding_boxes(css("{line} span"))
  expect numbers.size == distances.size
  var is_nearest_shown = false
  for i, number in numbers {
    if distances[i] == distances.min() and is_legible(number) { is_nearest_shown = true }
  }

  expect is_nearest_shown

  shown = numbers.filter(is_legible)
  for i, number in shown {
    expect chart.x - 0.1 <= number.x and number.x + number.width <= chart.x + chart.width + 0.1
    for earlier in shown[..i] { expect earlier.x + earlier.width <= number.x + 0.1 }
  }
}

test "every flag that has room shows its number" {
  tab = open_tab("/")
  tab.resize(each(1360, 375), 800)
  expect tab.bounding_boxes(css(".flags span")).count(is_legible) == 7
}

test "the nearest flag in each line shows its number, and none overlaps another or leaves the chart" {
  set_time_limit(120s)

  // These have the most crowded flags, and flags at the very ends.
  (side, terms) = each(
    (Side.width, Terms { pack: :eight, height_limit: 2230 }),
    (Side.depth, Terms { pack: :eight, height_limit: 2350 }),
    (Side.height, Terms { pack: :eight, height_limit: 2245 }),
    (Side.height, Terms { cereal: :muesli, pallet: :american }),
  )
  tab = open_tab(samples.link_to(side, terms))
  tab.resize(each(320, 375, 1360), 800)
  for cliff in Staircase(side, terms).cliffs() {
    for size in [cliff.kept_at, cliff.lost_at] {
      tab.type("{words.capitalized(side.name)} in millimeters", "{size}")
      expect_legible_flags(tab, :row, size)
      expect_legible_flags(tab, :layer, size)
    }
  }
}

test "a number of trucks only shows where its stretch has room for it" {
  tab = open_tab(
    "/?name=Big&box=140x120x400&grams=200&pack=1x2&pallet=euro&ceiling=1600&order=150000"
  )
  tab.resize(each(320, 1360), 800)
  for i, stretch in tab.bounding_boxes(css(".stretches li")) {
    expect tab.bounding_boxes(css(".stretches span"))[i].width <= stretch.width + 0.5
  }
}
