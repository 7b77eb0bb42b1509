import test_tabs { css, open_tab, role, wait }
import ./reader { all_counts }
import ./samples { oat_crunch, small_oats }

with test_tabs

const link = "/?side=depth&size=49&case=sixteen&cereal=granola&pallet=euro&ceiling=1800&maxkg=750&order=20000&trip=950"

test "a link brings back every choice" {
  tab = open_tab(link)
  expect tab.value("Depth in millimeters") == "49"
  settings = ["Case of", "Cereal", "Pallet type"].map(name => tab.value(role(:field, name)))
  expect settings == ["sixteen", "granola", "euro"]
  expect tab.texts(css(".settings b")) == ["1,800 mm", "750 kg", "20,000", "$950"]
}

test "a copied link has a change that was made just before" {
  tab = open_tab(link)
  tab.click("1 mm more")
  tab.click("Copy a link to this box")
  expect (tab.copied() else "").ends_with(link.replace("size=49", "size=50"))
  expect tab.is_visible("The link is copied.")
}

test "the address follows the size without losing the reader's place, and survives a reload" {
  tab = open_tab("/")
  wait(1s)
  expect tab.address() == "/"
  tab.click(css("#to-layer"))
  tab.click("1 mm less")
  wait(1s)
  expect tab.bounding_box(css("#layer")).y == 0.0 and tab.is_focused("1 mm less")
  tab.reload()
  expect tab.texts(css("#size b")) == ["192 mm"]
}

test "a damaged link keeps the parts that make sense" {
  tab = open_tab("/?side=girth&size=99999&case=0&cereal=muesli&ceiling=5&order=lots")
  expect tab.texts(css("#size b")) == ["230 mm"]
  expect tab.texts(css(".settings b")) == ["2,200 mm", "1,000 kg", "80,000", "$1,400"]
  expect tab.texts(css("#truck [aria-pressed=true]")) == ["Muesli"]
}

test "a link's term that has commas gets its usual value" {
  tab = open_tab("/?ceiling=2,180&maxkg=1,500&order=83,400&trip=2,000")
  expect tab.texts(css(".settings b")) == ["2,200 mm", "1,000 kg", "80,000", "$1,400"]
}

test "a link's trip sets the bill, and a bad or missing one gets the usual cost" {
  (trip, extra) = each(("&trip=2000", "$104,000"), ("&trip=99", "$72,800"), ("", "$72,800"))
  expect open_tab("/?size=196{trip}").has_text(css("#order"), "costs an extra {extra} a year")
}

const notice = css(".toast")

test "a link's box becomes today's box, with charts of its own" {
  tab = open_tab(oat_crunch)
  expect tab.texts(all_counts) == ["4.16", "12", "4", "6", "26", "11"] and tab.count(notice) == 0
  expect tab.texts(css("#size")) == ["196 mm today"]
  expect tab.texts(css("#case b")) == ["12 cartons", "402 × 442 × 305 mm"]
  expect tab.texts(css("#order > p b")) == ["6,667 cases", "278 pallets", "11 trucks"]
  expect tab.texts(css("tbody tr"))[4] == "Freight a year $800,800 $800,800"
  for (side, first, last) in [("Width", 157, 235), ("Depth", 58, 86), ("Height", 236, 354)] {
    tab.click(side)
    expect tab.texts(css(".slider :is(.first, .last)")) == ["{first} mm", "{last} mm"]
  }
}

test "a link's box outranks its cereal and case, and goes under its other terms" {
  tab = open_tab("{small_oats}&cereal=muesli&case=eight")
  expect tab.texts(all_counts)[1..] == ["10", "8", "8", "27", "5"]
  expect tab.texts(css("#order > p b")) == ["8,340 cases", "131 pallets", "5 trucks"]
  expect tab.texts(css("tbody tr"))[1..] == [
    "Layers a pallet 8 8 height",
    "Full pallets a truck 27 27 weight",
    "Trucks a week 5 5",
    "Freight a year $247,000 $247,000",
  ]
}

test "a box that can't be used gives way to ours at today's size, and a notice says why" {
  set_time_limit(120s)
  (box, reasons) = each(
    ("name=Oats&box=196x72x295&pack=2x6", "The weight is missing, and must be 100 to 2,000 g."),
    (
      "name=Oats&box=196x39x295&pack=2x6&grams=540",
      "The depth must be 40 to 120 mm, as a whole number.",
    ),
    (
      "box=196x72x295x1&pack=2&grams=540",
      "The name is missing, and must be 1 to 20 characters. The height must be 150 to 400 mm, as a whole number. The number of cartons deep is missing, and must be 1 to 12.",
    ),
    (
      "name=Oats&box=196x72x295&pack=4x6&grams=540",
      "The case’s length would be 794 mm, and must be 150 to 600 mm.",
    ),
  )
  tab = open_tab("/?{box}&size=200&pallet=euro")
  expect tab.texts(css("#size")) == ["193 mm today"]
  expect tab.texts(all_counts) == ["2.49", "12", "8", "7", "33", "4"]
  expect tab.texts(notice)
    == ["The box in the link couldn’t be used, so the page opened with ours. {reasons} ×"]
}

test "any one part of a box is enough for the notice, which stays until it's dismissed" {
  tab = open_tab("/?{each("name=", "box=196x72x295", "grams=540", "pack=2x6")}")
  wait(10m)
  expect tab.count(notice) == 1
  tab.click(css(".toast button"))
  wait(1s)
  expect tab.count(notice) == 0
}

test "a refused box stays in the address until something changes" {
  tab = open_tab("/?name=Oats")
  wait(1s)
  expect tab.address() == "/?name=Oats"
  tab.type("Width in millimeters", "192")
  wait(1s)
  expect tab.address().starts_with("/?side=width&size=192&")
}

test "a refused box isn't passed on in a copied link, or kept after starting over" {
  tab = open_tab("/?name=Oats&cereal=muesli")
  tab.click(each("Copy a link to this box", "Start over"))
  seen = tab.texts(all_counts)
  tab.reload()
  expect tab.count(notice) == 0 and tab.texts(all_counts) == seen
}

test "a name comes back from a link as it went in, whatever is in it" {
  set_time_limit(120s)
  tab = open_tab(
    "/?name={each("..", "a%0Ab%00c", "%FF%25", "a+%2B+b", "%E2%80%AEoats")}&box=196x72x295&grams=540&pack=2x6"
  )
  seen = tab.texts(css(".carton text, bdi"))
  tab.click("1 mm less")
  wait(1s)
  tab.reload()
  expect tab.texts(css(".carton text, bdi")) == seen and seen.size == 2
  expect tab.texts(css("#size")) == ["195 mm −1"]
}

test "a link takes all four terms at either end of their ranges" {
  tab = open_tab("/?ceiling=1600&maxkg=250&order=10000&trip=100")
  expect tab.texts(css(".settings b")) == ["1,600 mm", "250 kg", "10,000", "$100"]
  expect tab.texts(css("#pallet > p b")) == ["4 layers", "40 cases", "weight"]
  expect tab.texts(css("#order > p b"))[1] == "21 pallets"
  expect tab.texts(css(".convoy figcaption")) == ["1 truck a week"]
  expect tab.texts(css("tbody tr"))[4] == "Freight a year $5,200 $5,200"

  tab.visit("/?ceiling=2600&maxkg=1500&order=150000&trip=20000")
  expect tab.texts(css(".settings b")) == ["2,600 mm", "1,500 kg", "150,000", "$20,000"]
  expect tab.texts(css("#pallet > p b")) == ["8 layers", "80 cases", "height"]
  expect tab.texts(css(".convoy figcaption")) == ["7 trucks a week"]
  expect tab.texts(css("tbody tr"))[4] == "Freight a year $7,280,000 $7,280,000"
}

test "a link's terms that are one past either end get their usual values, with no notice" {
  tab = open_tab(
    each(
      "/?ceiling=1599&maxkg=249&order=9999&trip=99",
      "/?ceiling=2601&maxkg=1501&order=150001&trip=20001",
    )
  )
  expect tab.texts(css(".settings b")) == ["2,200 mm", "1,000 kg", "80,000", "$1,400"]
  expect tab.count(notice) == 0
}

test "a copied link has a client's box and every term, but not our cereal or case" {
  box = "?name=Oats&box=196x72x295&grams=540&pack=2x6"
  tab = open_tab("/{box}&cereal=muesli&case=eight")
  tab.click("1 mm less")
  tab.click("Copy a link to this box")
  expect (tab.copied() else "").ends_with(
    "{box}&side=width&size=195&pallet=industrial&ceiling=2200&maxkg=1000&order=80000&trip=1400"
  )
}
