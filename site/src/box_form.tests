import test_tabs { BrowserTab, css, open_tab, role, wait }
import ./reader { Device, all_counts, open_page, phone, scrolled }
import ./samples { oat_crunch }
import ./story/term

with test_tabs

const fields: List<Text> = [
  "Name", "Width", "Depth", "Height", "Weight", "Cartons across", "Cartons deep",
]

// Oat Crunch, as it's typed into the fields after the name.
const oat_figures: List<Text> = ["196", "72", "295", "540", "2", "6"]

const complaints = css("#box-faults li")

fn field(name: Str) -> Text { css("dialog input[aria-label='{name}']") }
fn typing_in(tab: BrowserTab) -> List<Text> { fields.map(name => tab.value(field(name))) }

fn open_form(tab: BrowserTab, chapter: Str = "carton") {
  tab.click(css("#{chapter} button", text: "Use your own box"))
}

fn fill(tab: BrowserTab, typed: [Str]) {
  for i, name in fields { tab.type(field(name), typed[i]) }
}

fn apply_box(tab: BrowserTab, typed: [Str]) {
  open_form(tab)
  fill(tab, typed)
  tab.click("Apply")
}

test "the form starts with today's figures, from either chapter" {
  tab = open_tab("/?size=200&case=sixteen&cereal=granola")
  open_form(tab, chapter: each("carton", "terms"))
  expect typing_in(tab) == ["My box", "193", "46", "280", "950", "2", "8"]
  tab.visit("{oat_crunch}&size=200")
  open_form(tab)
  expect typing_in(tab) == ["Oat Crunch"] + oat_figures
}

test "nothing changes until the form is applied" {
  tab = open_tab("/")
  open_form(tab)
  fill(tab, ["Oat Crunch"] + oat_figures)
  wait(1s)
  expect tab.texts(all_counts) == ["2.49", "12", "10", "7", "26", "4"] and tab.address() == "/"
  tab.click("Apply")
  expect tab.texts(all_counts) == ["4.16", "12", "4", "6", "26", "11"]
    and tab.count(role(:dialog)) == 0
  expect tab.texts(css("#case b")) == ["12 cartons", "402 × 442 × 305 mm"]
}

test "a canceled form changes nothing" {
  tab = open_tab("/?size=196")
  open_form(tab)
  tab.type(field("Width"), "200")
  tab.click("Cancel")
  expect tab.texts(css("#size")) == ["196 mm +3"] and tab.count(role(:dialog)) == 0
}

test "a click outside leaves the form open, and Escape closes it and drops her typing" {
  tab = open_page("/?size=196")
  open_form(tab)
  tab.type(field("Width"), "200")
  tab.point_at(role(:dialog), -100.0, 20.0)
  tab.pointer_down()
  tab.pointer_up()
  expect tab.count(role(:dialog)) == 1 and tab.value(field("Width")) == "200"
  tab.press("escape")
  expect tab.count(role(:dialog)) == 0 and tab.count(css("bdi")) == 0
  expect tab.texts(css("#size")) == ["196 mm +3"]
  open_form(tab)
  expect tab.value(field("Width")) == "193"
}

test "the reader starts at her box's size, with the same side and terms" {
  tab = open_tab("/?side=depth&size=60&pallet=euro&ceiling=1800&maxkg=750&order=20000&trip=950")
  apply_box(tab, ["Oat Crunch"] + oat_figures)
  expect tab.texts(css("#size")) == ["72 mm today"] and tab.value("Depth in millimeters") == "72"
  expect tab.value("Pallet type") == "euro"
  expect tab.texts(css(".settings b")) == ["1,800 mm", "750 kg", "20,000", "$950"]
}

test "a box with any fault is refused whole, with every fault named and her typing kept" {
  tab = open_tab("/")
  apply_box(tab, ["Brim", "295", "59", "300", "1,235", "2", "10"])
  expect tab.texts(css("#case b")) == ["20 cartons", "600 × 600 × 310 mm"]
  expect tab.texts(all_counts) == ["5.22", "20", "2", "6", "26", "13"]

  apply_box(tab, ["Brim", "296", "60", "300", "1,236", "2", "10"])
  expect tab.texts(complaints) == [
    "The case’s length would be 602 mm, and must be 150 to 600 mm.",
    "The case’s width would be 610 mm, and must be 150 to 600 mm.",
    "The case’s weight would be 25.02 kg, and must be 25 kg at most.",
  ]
  expect typing_in(tab) == ["Brim", "296", "60", "300", "1,236", "2", "10"]

  fill(tab, ["", "195.5", "59", "300", "1,235", "2", "10"])
  tab.click("Apply")
  expect tab.texts(complaints) == [
    "The name is missing, and must be 1 to 20 characters.",
    "The width must be 100 to 300 mm, as a whole number.",
  ]
  expect tab.count(css("dialog [aria-invalid=true]")) == 2
  expect tab.texts(css("#case b")) == ["20 cartons", "600 × 600 × 310 mm"]
}

// Everything that the page says, and what its controls hold.
fn seen_in(tab: BrowserTab) -> List<Text> {
  controls = [
    "Depth in millimeters",
    "Pallet type",
    "Height limit",
    "Weekly cartons",
    "Cost of a trip, typed",
  ]
  tab.texts(css("section, .stage")) + controls.map(name => tab.value(name))
}

test "a copied link shows what its sender saw, and starting over brings back our box for good" {
  set_time_limit(120s)
  tab = open_page("/?cereal=muesli&case=eight")
  name = each("Jo & Al's <Oats> #1", "100% + x=é?/ 茶")
  apply_box(tab, [name] + oat_figures)
  term.enter(tab, "Cost of a trip", "950")
  term.enter(tab, "Weekly cartons", "83,400")
  term.enter(tab, "Height limit", "2,175")
  tab.click("Depth")
  tab.type("Depth in millimeters", "65")
  tab.click("Copy a link to this box")

  other = open_tab("/?{(tab.copied() else "").cut('?').1 else ""}", browser: "client")
  other.click("Copy a link to this box")
  expect seen_in(other) == seen_in(tab)
  expect seen_in(other).ends_with(["65", "industrial", "2175", "83400", "950"])
  open_form(other)
  expect typing_in(other) == [name] + oat_figures

  tab.click("Start over")
  for _ in 0..2 {
    expect tab.texts(all_counts) == ["2.49", "12", "10", "7", "26", "4"]
    expect tab.texts(css("tbody tr"))[4] == "Freight a year $291,200 $291,200"
    tab.reload()
  }
}

test "a double click on Apply or Cancel doesn't reach the chart under the form" {
  (button, names) = each(("Apply", 1), ("Cancel", 0))
  tab = open_page("/", window: each((1366, 625), (1280, 600)))
  open_form(tab)
  tab.double_click(button)
  expect tab.texts(css("#size")) == ["193 mm today"] and tab.texts(css("#to-order b")) == ["4"]
  expect tab.count(css("bdi", text: "My box")) == names and tab.count(css(".offers")) == names
  expect tab.count(role(:dialog)) == 0
}

test "whatever is under the form, two quick presses on Apply or Cancel do just what one does" {
  set_time_limit(120s)
  (device, window) = each(
    (Device.mouse, (1366, 625)),
    (Device.mouse, (1280, 720)),
    (Device.mouse, (600, 880)),
    (Device.touch, (1024, 600)),
    (Device.touch, phone),
  )
  chapter = each("carton", "terms")
  tab = open_page("/", device: device, window: window)
  for button in ["Apply", "Cancel"] {
    outcomes = [1, 2].map(presses => {
      tab.visit("/?size=196&order=83400")
      open_form(tab, chapter: chapter)
      tab.hover(button)
      wait(1s)
      box = tab.bounding_box(button)
      reader.press(tab, device, button)
      wait(150ms)

      // The second press lands a little way from the first.
      (x, y) = (box.x + box.width / 2.0 + 3.0, box.y + box.height / 2.0)
      if presses == 2 { reader.press_at(tab, device, x, y) }
      wait(1s)
      (tab.screen(), tab.count(css("[aria-haspopup]:focus")), scrolled(tab))
    })

    expect outcomes[1] == outcomes[0]
  }
}

test "once the form has closed, the chart takes a press elsewhere at once, and anywhere soon after" {
  (aside, pause) = each((200.0, 0s), (0.0, 600ms))
  tab = open_page("/", window: (1366, 625))
  open_form(tab)
  box = tab.bounding_box("Cancel")
  tab.click("Cancel")
  wait(pause)
  reader.press_at(tab, :mouse, box.x + box.width / 2.0 + aside, box.y + box.height / 2.0)
  expect tab.texts(css("#size b")) != ["193 mm"]
}
