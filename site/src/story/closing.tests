import test_tabs { css, open_tab }
import ../reader { all_counts }
import ../samples

with test_tabs

const rows = css("tbody tr")

// This box's layer is limited by both floor space and weight, which is the longest limit to name.
const tied = "/?name=Rice&box=160x55x230&grams=1900&pack=2x6&maxkg=250&order=150000&trip=20000"

test "the ledger sets the reader's box beside today's" {
  tab = open_tab("/")
  tab.click("Add 3 mm")
  expect tab.texts(rows) == [
    "Cases a layer 10 9 floor space",
    "Layers a pallet 7 7 height",
    "Full pallets a truck 26 26 floor space",
    "Trucks a week 4 5",
    "Freight a year $291,200 $364,000",
  ]
}

test "with muesli, weight stops both the pallet and the truck" {
  tab = open_tab("/")
  tab.click(css("#truck button", text: "Muesli"))
  tab.click(css("#to-truck"))

  // A layer weighs 10 × 15.3 kg, so seven would make 1,096 kg with the pallet, and six make 943.
  expect tab.texts(css("#pallet > p"))[0]
    .ends_with("by weight. With one more it would weigh 1,096 kg.")
  expect tab.texts(css("#truck .gauge"))
    == ["Floor space 21 of 26 places", "Weight the limit 19,803 kg of 20,000 kg"]
  expect tab.count(css("#picture .load")) == 21
  tab.type("Width in millimeters", "180")
  expect tab.texts(rows)[1..3]
    == ["Layers a pallet 6 6 height and weight", "Full pallets a truck 21 21 weight"]
}

test "every setting reaches the counts, and starting over undoes them all" {
  tab = open_tab("/")
  tab.type("Case of", "8")
  tab.type("Pallet type", "Euro")
  tab.type("Height limit", "1600")
  tab.type("Weekly cartons", "10000")
  tab.type("Width in millimeters", "190")

  // Cases of 200 × 378 × 295 mm lie six by two, and four layers fit in 1,450 mm.
  expect tab.texts(all_counts) == ["2.49", "8", "12", "4", "33", "1"]
  tab.click("Start over")
  expect tab.texts(all_counts) == ["2.49", "12", "10", "7", "26", "4"]
  expect tab.value("Height limit") == "2200" and tab.texts(css("#size")) == ["193 mm today"]
}

test "under a lower ceiling, a better box saves a truck" {
  tab = open_tab("/")
  tab.type("Height limit", "2170")
  tab.click(css("#order .advice p:last-child button"))

  // At 195 mm a case is 288 mm tall, and a seventh layer just fits.
  expect tab.texts(css("#size b")) == ["195 mm"]
  expect tab.texts(css("#verdict")) == ["This box gains a layer and saves a truck."]
  expect tab.has_text(css("#order"), "saves $72,800 a year")
}

test "the ledger's last two headings don't read as one" {
  headings = open_tab("/").bounding_boxes(css("thead th > *"))
  expect headings[3].x - (headings[2].x + headings[2].width) >= 20.0
}

test "in any window, all the ledger's headings stand apart and it needs no scrolling" {
  set_time_limit(120s)
  tab = open_tab(each("/", "/?cereal=muesli&order=150000", "{samples.big}&trip=20000", tied))
  for (width, height) in [(320, 568), (375, 667), (768, 1024), (896, 600), (1360, 800)] {
    tab.resize(width, height)
    headings = tab.bounding_boxes(css("thead th > *"))
    for i in 1..headings.size {
      expect headings[i].x - (headings[i - 1].x + headings[i - 1].width) >= 20.0
    }

    expect tab.bounding_box(css("table")).width <= tab.bounding_box(css("#terms h2")).width + 0.5
  }
}
