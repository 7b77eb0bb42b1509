import test_tabs { BoundingBox, BrowserTab, css, wait }
import ./measures { expect_apart_inside }
import ./reader { all_counts, desk, go_to, open_page, phone, short_phone }
import ./samples { oat_crunch }

with test_tabs

const stage = css(".stage")

fn expect_room(tab: BrowserTab) {
  expect tab.bounding_box(css("#picture")).height >= 130.0

  // The picture's room mustn't come out of the story's. So the stage keeps to the 60% of the window
  // and 0.8 rem that style.css gives it.
  expect tab.bounding_box(stage).height < 344.7
}

test "on a short phone the picture has 130 pixels, with the chart folded or not" {
  tab = open_page(each("/", oat_crunch), window: short_phone)
  expect_room(tab)
  expect not tab.is_visible(css(".chart")) and tab.is_visible(css("#verdict"))
  tab.click("Chart")
  expect_room(tab)
  chart = tab.bounding_box(css(".chart"))
  expect chart.y + chart.height <= tab.bounding_box(stage).height
  tab.click("Chart")
  expect not tab.is_visible(css(".chart"))
}

test "the chart comes out by itself for its own chapter" {
  tab = open_page("/", window: short_phone, chapter: :stairs)
  expect tab.is_visible(css(".chart"))
  expect_room(tab)
}

test "a larger window keeps its chart, and has no button for it" {
  tab = open_page("/", window: each(phone, desk))
  expect tab.is_visible(css(".chart")) and not tab.is_visible(css(".fold"))
}

test "the stage leaves while a field is filled in, wherever that's scrolled to, and then returns" {
  set_time_limit(120s)
  tab = open_page("/", window: short_phone)
  field = "{each("Height limit", "Pallet weight limit", "Weekly cartons", "Cost of a trip")}, typed"
  tab.focus(field)
  expect not tab.bounding_box(field).overlaps(tab.bounding_box(stage))

  // A keyboard pushes the field up to where the stage was.
  tab.scroll_by(field, 0.0, tab.bounding_box(field).y - 200.0)
  wait(1s)
  expect tab.bounding_box(field).y < 344.0
  expect not tab.bounding_box(field).overlaps(tab.bounding_box(stage))
  tab.focus("Start over")
  expect test_tabs.becomes_true(2s, () => tab.bounding_box(stage).y == 0.0)
}

test "on a short phone, the form can be filled in and its faults are brought into view" {
  tab = open_page("/", window: short_phone)
  tab.click(css("#carton button", text: "Use your own box"))
  for name in ["Name", "Width", "Depth", "Weight"] {
    tab.type(css("dialog [aria-label={name}]"), "")
  }

  tab.press("enter")
  wait(1s)
  faults = tab.bounding_box(css("#box-faults"))
  expect 0.0 <= faults.y and faults.y + faults.height <= 553.0
  expect not tab.overflows_horizontally(css("dialog"))
}

const drawing = css("#picture")

// These parts all show, and lie within the stage at the top of the window, apart from each other.
fn expect_whole(tab: BrowserTab, parts: [Str]) {
  room = BoundingBox { ..tab.bounding_box(stage), y: 0.0 }
  expect_apart_inside(parts.map(part => tab.bounding_box(css(part))), room)
}

test "a sideways phone has room to count the layer, and its chart is one press away" {
  set_time_limit(120s)
  tab = open_page(
    "/?size=196",
    device: :touch,
    window: each((844, 340), (667, 331), (844, 290), (568, 320)),
  )
  go_to(tab, :layer)
  expect tab.bounding_box(drawing).height >= 130.0
  expect tab.name_of(drawing) == "A layer of 9 cases, from above"
  expect tab.texts(all_counts) == ["2.49", "12", "9", "7", "26", "5"]
  expect_whole(tab, ["nav", "#picture", ".fold", "#verdict", ".size-controls"])

  tab.tap("Chart")
  expect_whole(tab, ["nav", ".chart", ".fold", "#verdict", ".size-controls"])
  expect not tab.is_visible(drawing)
  tab.finger_down(css(".lanes"), 100.0, 30.0)
  tab.finger_move(css(".lanes"), 0.0, 30.0)
  tab.finger_up()
  expect tab.texts(css("#size b")) == ["160 mm"]

  // Its own chapter has it, even after she has folded it away.
  tab.tap("Chart")
  expect tab.is_visible(drawing) and not tab.is_visible(css(".chart"))
  go_to(tab, :stairs)
  expect_whole(tab, ["nav", ".chart", "#verdict", ".size-controls"])
}

test "an upright tablet has room for the two pallets, the chart and its chapter" {
  (width, height) = each((768, 1024), (768, 954), (600, 880))
  tab = open_page("/?size=196", device: :touch, window: (width, height))
  go_to(tab, :stairs)
  expect tab.name_of(drawing) == "Today’s pallet beside yours"
  expect tab.bounding_box(drawing).height >= 130.0
  expect_whole(tab, ["#picture", ".chart"])
  for line in tab.bounding_boxes(css("#stairs > *")) {
    expect tab.bounding_box(stage).height <= line.y and line.y + line.height <= F64(height)
  }
}

test "in every chapter and window, the picture has 130 pixels, unless a sideways phone's chart is out" {
  set_time_limit(120s)

  // These are the smallest windows, and those on either side of each change of layout.
  sideways = [568, 599, 600, 667, 932].flat_map(
    width => [290, 320, 407, 408, 447, 448].map(height => (width, height))
  )
  upright = [short_phone, (600, 880), (768, 954), (879, 880), (895, 1280), (896, 897), (1024, 1366)]
  chapter = reading.Chapter.all[each(0..reading.Chapter.all.size)]
  tab = open_page("/?size=196", device: :touch, window: desk)
  for (width, height) in sideways + upright {
    if width < 667 and height < 320 { continue }
    tab.resize(width, height)
    go_to(tab, chapter)
    if chapter == :stairs or 600 <= width < height or not tab.is_visible(css(".fold")) {
      expect_whole(tab, ["nav", ".chart", ".size-controls"])
    }

    if tab.is_visible(drawing) {
      expect tab.bounding_box(drawing).height >= 130.0
      expect_whole(tab, ["nav", "#picture", ".size-controls"])
    } else {
      expect width > height and chapter == :stairs
    }
  }
}
