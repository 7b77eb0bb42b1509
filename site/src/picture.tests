import test_tabs { BoundingBox, css, open_tab, wait }
import ./measures { expect_apart_inside, expect_inside }
import ./reader { all_counts, go_to, open_page }
import ./samples { big, tea }

with test_tabs

test "the case is drawn with the cartons and the size that the story gives" {
  tab = open_tab("/")
  tab.type("Width in millimeters", "196")
  tab.click(css("#to-case"))
  expect tab.count(css("#picture .carton")) == 12
  expect tab.texts(css(".measure")) == ["402 mm", "286 mm", "286 mm"]
  expect tab.texts(css("#case b")) == ["12 cartons", "402 × 286 × 286 mm"]
}

test "on the screen, no case overlaps another or hangs over the pallet" {
  tab = open_tab("/")
  tab.click(css("#to-layer"))
  wait(2s)
  boards = tab.bounding_boxes(css(".paint-wood.top"))[3..]
  (first, last) = (boards[0], boards[6])
  deck = BoundingBox {
    ..first,
    width: last.x + last.width - first.x,
    height: last.y + last.height - first.y,
  }

  for (width, count) in [(160, 12), (173, 11), (195, 10), (196, 9), (210, 8)] {
    tab.type("Width in millimeters", "{width}")
    cases = tab.bounding_boxes(css("#picture .case .top"))
    expect cases.size == count and tab.texts(css("#to-layer b")) == ["{count}"]

    // Neighbors share the line between them, which is a pixel wide.
    expect_apart_inside(cases, deck, rim: 0.5)
  }
}

test "every case of the stack is drawn" {
  tab = open_tab("/")
  tab.click(css("#to-pallet"))
  expect tab.count(css("#picture .case")) == 70 and tab.count(css("#picture .tier")) == 7
  tab.type("Width in millimeters", "170")
  expect tab.count(css("#picture .case")) == 66 and tab.count(css("#picture .tier")) == 6
  expect tab.texts(css("#picture .label")) == ["2,118 mm", "Limit 2,200 mm"]
  expect tab.texts(css("#to-pallet b")) == ["6"]
}

test "every pallet and every truck is drawn, and the extra truck is marked" {
  tab = open_tab("/")
  tab.click(css("#to-truck"))
  expect tab.count(css("#picture .load")) == 26
  expect tab.count(css("#picture .paint-kraft.top")) == 26 * 6
  expect tab.count(css("#picture .paint-turned.top")) == 26 * 4
  tab.click(css("#to-order"))
  expect tab.count(css("#picture .truck")) == 4 and tab.count(css("#picture .extra")) == 0
  expect tab.count(css("#picture .load")) == 96
  tab.type("Width in millimeters", "196")
  expect tab.count(css("#picture .truck")) == 5 and tab.count(css("#picture .load")) == 106
  expect tab.count(css("#picture .extra .load")) == 2
  expect tab.texts(css("#picture .label"))
    == ["26 pallets", "26 pallets", "26 pallets", "26 pallets", "2 pallets"]
  expect tab.texts(all_counts) == ["2.49", "12", "9", "7", "26", "5"]
}

test "the most stretched cartons and cases stay inside the picture" {
  set_time_limit(120s)
  tab = open_page(each("/?side=depth&size=62&case=eight", "/?side=depth&size=36", "/?size=230"))
  for level in ["carton", "case"] {
    tab.click(css("#to-{level}"))
    frame = tab.bounding_box(css("#picture"))
    for part in tab.bounding_boxes(css("#picture .face, #picture .measure")) {
      expect frame.y <= part.y and part.y + part.height <= frame.y + frame.height
    }
  }
}

test "cartons stand in six rows, with the second of each to the right of the first" {
  tab = open_page("/")
  tab.click(css("#to-case"))
  tops = tab.bounding_boxes(css("#picture .carton .top"))
  for i in 0..12 by 2 { expect tops[i + 1].x > tops[i].x }
  for i in 2..12 { expect tops[i].y > tops[i - 2].y }
}

test "the stack is drawn under the line of its height limit" {
  tab = open_page("/")
  tab.click(css("#to-pallet"))
  ceiling = tab.bounding_boxes(css("#picture .outline"))[0].y

  // It stops 20 mm short, which is a few pixels.
  expect 0.0 < tab.bounding_boxes(css("#picture .tier"))[6].y - ceiling < 6.0
}

test "a pallet that's turned on the truck turns its cases with it" {
  tab = open_tab("/")
  tab.click(css("#to-truck"))

  // A straight case then has its 286 mm side along the trailer, and is drawn at 88% of that.
  expect tab.count(css(`#picture .paint-kraft.top[width^="251.6"]`)) == 26 * 6
}

test "the order's last pallet is only as tall as its 17 cases make it" {
  tab = open_tab("/")
  tab.click(css("#to-order"))
  expect tab.count(css(`#picture .paint-kraft.front[height="2030"]`)) == 95
  expect tab.count(css(`#picture .paint-kraft.front[height="580"]`)) == 1
}

test "every picture of a client's box fits its frame, on a desk or a phone" {
  set_time_limit(120s)
  tab = open_page(
    each(
      tea,
      big,
      "/?name=Tall&box=300x120x400&grams=200&pack=1x2&size=240&ceiling=2600",
      "/?name=Flat&box=295x59x150&grams=100&pack=2x10&size=354&ceiling=1600",
      "/?name=Deep&box=100x49x150&grams=100&pack=2x12&side=height&size=120&order=10000",
      "/?name=Wide&box=300x40x150&grams=100&pack=1x4&size=360",
    ),
    window: (each(1360, 375), 800),
  )
  for chapter in reading.Chapter.all[..7] {
    if chapter == :stairs {
      go_to(tab, chapter)
      expect tab.name_of(css("#picture")) == "Today’s pallet beside yours"
      labels = tab.bounding_boxes(css("#picture .label"))
      expect labels[0].x + labels[0].width < labels[1].x
    } else {
      tab.click(css("#to-{chapter.name}"))
    }

    frame = tab.bounding_box(css("#picture"))
    for part in tab.bounding_boxes(css("#picture > g, #picture > text, #picture > rect")) {
      expect_inside(part, frame)
    }
  }
}

test "any name fits on the carton" {
  name = each("I", "W".repeat(20), "i".repeat(20), "茶".repeat(20))
  tab = open_tab("/?name={name}&box=196x72x295&grams=540&pack=2x6")
  expect tab.texts(css(".carton text")) == [name]
  expect_inside(tab.bounding_box(css(".carton text")), tab.bounding_box(css(".carton .front")))
}
