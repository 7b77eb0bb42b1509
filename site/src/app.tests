import test_tabs { css, open_tab, wait }

with test_tabs

test "scrolling down and back changes the scene, and keeps the size" {
  set_time_limit(120s)
  tab = open_tab("/")
  tab.type("Width in millimeters", "196")
  tab.scroll_by(css("h1"), 0.0, 700.0)
  wait(1s)
  expect tab.name_of(css("#picture")) == "An open case of 12 cartons"
  expect tab.texts(css("nav [aria-current]")) == ["Case 12 cartons"]
  tab.scroll_by(css("#case h2"), 0.0, -700.0)
  wait(1s)
  expect tab.texts(css(".measure")) == ["196 mm", "46 mm", "275.8 mm"]
}

test "on a phone, nothing spills sideways and a chapter opens just under the stage" {
  tab = open_tab("/?size=180&cereal=muesli")
  tab.resize(360, 740)
  expect not tab.overflows_horizontally(css("html"))
  expect not tab.overflows_horizontally(css(".ledger"))
  tab.click(css("#to-pallet"))
  wait(100ms)
  expect tab.name_of(css("#picture")) == "A pallet of 6 layers"
  gap = tab.bounding_box(css("#pallet h2")).y - tab.bounding_box(css(".stage")).height
  expect 0.0 < gap < 40.0
  expect tab.bounding_box(css("#picture")).height > 150.0
}

test "random clicks, keys and reloads break nothing" {
  set_time_limit(120s)
  tab = open_tab("/")
  tab.set_frame_rate(4)
  tab.run_random_steps(40)
}

test "on a narrow phone, a unit doesn't run into the next level's count" {
  tab = open_tab("/")
  tab.resize(320, 568)
  expect not tab.bounding_box(css("#to-case span")).overlaps(tab.bounding_box(css("#to-layer b")))
}

test "at any size of window, each count stays in its own column and the verdict in its own lines" {
  set_time_limit(120s)

  // These have counts of two digits, and the longest kind of verdict.
  tab = open_tab(
    each(
      "/?side=depth&size=58&order=150000",
      "/?side=depth&size=62&case=eight&order=150000&ceiling=2600",
      "/?size=230&case=eight&ceiling=2600",
      "/?side=height&size=240&case=sixteen&cereal=muesli&pallet=euro&ceiling=2400&order=150000",
    )
  )
  upright = [320, 344, 352, 360, 390, 447, 448, 450, 559, 560, 600, 768, 895, 896].map(
    width => (width, 2 * width)
  )
  sideways = [568, 667, 732, 844, 1055, 1056, 1280].map(width => (width, width * 9 / 16))
  for (width, height) in upright + sideways + [(800, 600)] {
    tab.resize(width, height)
    columns = tab.bounding_boxes(css("nav button"))
    for i in 1..columns.size {
      for part in tab.bounding_boxes(css("nav button:nth-child({i}) :is(b, span, i)")) {
        expect part.x + part.width <= columns[i].x
      }
    }

    room = tab.bounding_box(css("#verdict"))
    for part in tab.bounding_boxes(css("#verdict > *")) {
      expect part.y + part.height - 2.0 < room.y + room.height
    }
  }
}
