import test_tabs { css, open_tab, wait }
import ./reader { all_counts }
import ./samples { big, oat_crunch }

with test_tabs

test "scrolling down and back changes the scene, and keeps the size" {
  set_time_limit(120s)
  tab = open_tab("/")
  tab.type("Width in millimeters", "196")
  tab.scroll_by(css("h1"), 0.0, 700.0)
  wait(1s)
  expect tab.name_of(css("#picture")) == "An open case of 12 cartons"
  expect tab.texts(css("nav [aria-current]")) == ["Case 12 cartons"]
  tab.scroll_by(css("#case h2"), 0.0, -700.0)
  wait(1s)
  expect tab.texts(css(".measure")) == ["196 mm", "46 mm", "275.8 mm"]
}

test "on a phone, nothing spills sideways and a chapter opens just under the stage" {
  tab = open_tab("/?size=180&cereal=muesli")
  tab.resize(360, 740)
  expect not tab.overflows_horizontally(css("html"))
  expect not tab.overflows_horizontally(css(".ledger"))
  tab.click(css("#to-pallet"))
  wait(100ms)
  expect tab.name_of(css("#picture")) == "A pallet of 6 layers"
  gap = tab.bounding_box(css("#pallet h2")).y - tab.bounding_box(css(".stage")).height
  expect 0.0 < gap < 40.0
  expect tab.bounding_box(css("#picture")).height > 150.0
}

test "random clicks, keys and reloads break nothing" {
  set_time_limit(120s)
  tab = open_tab("/")
  tab.set_frame_rate(4)
  tab.run_random_steps(40)
}

test "on a narrow phone, a unit doesn't run into the next level's count" {
  tab = open_tab("/")
  tab.resize(320, 568)
  expect not tab.bounding_box(css("#to-case span")).overlaps(tab.bounding_box(css("#to-layer b")))
}

test "at any size of window, each count stays in its own column and the verdict in its own lines" {
  set_time_limit(120s)

  // These have counts of two digits, and the longest kind of verdict.
  tab = open_tab(
    each(
      "/?side=depth&size=58&order=150000",
      "/?side=depth&size=62&case=eight&order=150000&ceiling=2600",
      "/?size=230&case=eight&ceiling=2600",
      "/?side=height&size=240&case=sixteen&cereal=muesli&pallet=euro&ceiling=2400&order=150000",
      big,
      "/?name=Full&box=140x49x150&grams=100&pack=4x12&side=height&size=120&ceiling=2600",
    )
  )
  upright = [320, 344, 352, 360, 390, 447, 448, 450, 559, 560, 600, 768, 895, 896].map(
    width => (width, 2 * width)
  )
  sideways = [568, 667, 732, 844, 1055, 1056, 1280].map(width => (width, width * 9 / 16))
  for (width, height) in upright + sideways + [(800, 600)] {
    tab.resize(width, height)
    columns = tab.bounding_boxes(css("nav button"))
    for i in 1..columns.size {
      for part in tab.bounding_boxes(css("nav button:nth-child({i}) :is(b, span, i)")) {
        expect part.x + part.width <= columns[i].x
      }
    }

    room = tab.bounding_box(css("#verdict"))
    for part in tab.bounding_boxes(css("#verdict > *")) {
      expect part.y + part.height - 2.0 < room.y + room.height
    }
  }
}

test "with a client's box, nothing speaks of cereal, our brand or made-up figures" {
  (link, is_ours) = each(("/?size=196", true), ("{oat_crunch}&size=195&cereal=muesli", false))
  tab = open_tab(link)
  said = tab.texts(css("main"))[0].lower_ascii()
  for word in ["cereal", "made up", "early bird", "flakes", "muesli", "filling", "another case"] {
    expect said.contains(word) == is_ours
  }

  expect tab.count(css("select")) == if is_ours { 3 } else { 1 }
  expect tab.texts(css(".carton text"))
    == if is_ours { ["EARLY BIRD", "Flakes"] } else { ["Oat Crunch"] }
}

test "a large box holds the same liters at every size" {
  // At 479 mm its depth is rounded up to 66.9 mm, which makes 9.614 liters.
  tab = open_tab("/?name=Big&box=300x80x400&grams=200&pack=1x3&side=height&size=479")
  expect tab.texts(css("#to-carton b")) == ["9.60"]
  expect tab.has_text(css("#carton"), "the same 9.60 liters")
}

test "a box so heavy that a pallet bears one layer says so" {
  tab = open_tab("/?name=Salt&box=100x40x150&grams=2000&pack=3x4")
  expect tab.texts(css("#pallet > p b")) == ["1 layer", "21 cases", "weight"]
  expect tab.texts(css("#to-pallet")) == ["Pallet 1 layer"]
}

test "README.md's examples run as shown" {
  tab = open_tab("/")
  expect tab.texts(all_counts) == ["2.49", "12", "10", "7", "26", "4"]
  if each(true, false) { tab.click("Add 3 mm") } else { tab.visit("/?size=196") }
  expect tab.texts(all_counts) == ["2.49", "12", "9", "7", "26", "5"]
  expect tab.texts(css("#verdict"))
    == ["This box loses a row and adds a truck. 195 mm wins a row back."]
  expect tab.texts(css("#layer"))[0].contains("1,206 mm")
    and tab.has_text(css("#order"), "$72,800 a year")
  tab.click(css("#verdict button"))
  expect tab.texts(all_counts)[5] == "4"

  tab.visit("/?name=Oats&box=196x72x295&grams=540&pack=2x6")
  expect tab.texts(all_counts)[5] == "11"
  expect tab.texts(css(".offers p"))[1]
    == "A width of 195 mm saves 3 trucks and $218,400 a year, at no cost."
}
