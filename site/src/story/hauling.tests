import test_tabs { css, open_tab }

with test_tabs

test "today's carton needs four trucks, and three millimeters more needs five" {
  tab = open_tab("/")
  expect tab.texts(css("#truck > p b")) == ["26 full pallets", "floor space", "21,840 cartons"]
  expect tab.texts(css("#order > p b")) == ["6,667 cases", "96 pallets", "4 trucks"]

  // A pallet of 63 cases weighs 63 × 5.1 + 25 = 346.3 kg, and a weekly truck costs 52 × $1,400.
  tab.type("Width in millimeters", "196")
  expect tab.texts(css("#truck .gauge"))
    == ["Floor space the limit 26 of 26 places", "Weight 9,003.8 kg of 20,000 kg"]
  expect tab.texts(css("#truck > p"))[1]
    == "A full truck carries 12 × 9 × 7 × 26 = 19,656 cartons, 2,184 fewer than today."
  expect tab.texts(css("#order > p b"))
    == ["6,667 cases", "106 pallets", "5 trucks", "$72,800 a year"]
  expect tab.has_text(css("#order"), "costs an extra")
}

test "a short last pallet gets no truck of its own when the one before has room for it" {
  // 46 full pallets of 844 kg fill two trucks to 19,412 kg each, and the last weighs 376 kg.
  tab = open_tab("/?cereal=granola&order=39000")
  expect tab.texts(css("#order > p b"))[..3] == ["3,250 cases", "47 pallets", "2 trucks"]
  expect tab.texts(css("#rider")) == [
    "The last pallet is short, with 30 cases, and weighs only 376 kg. It rides along with the last "
      + "truck’s 23 full ones, so that truck has 24 pallets and weighs 19,788 kg.",
  ]
  expect tab.texts(css("#truck > p b"))[..2] == ["23 full pallets", "weight"]
  expect tab.texts(css("#to-truck")) == ["Truck 23 full pallets"]
  expect tab.texts(css("tbody tr"))[2..] == [
    "Full pallets a truck 23 23 weight",
    "Trucks a week 2 2",
    "Freight a year $145,600 $145,600",
  ]
  expect tab.texts(css("footer"))[0].contains("A short last pallet counts by its real weight")
  tab.click(css("#to-order"))
  expect tab.texts(css("#picture .label")) == ["23 pallets", "24 pallets"]
  expect tab.count(css("#picture .load")) == 47
}

test "a short pallet rides along up to 20 tonnes, and one more case needs another truck" {
  tab = open_tab("/?cereal=granola&order=39216")
  expect tab.texts(css("#order > p b"))[2..] == ["2 trucks", "24 pallets", "19,998.6 kg"]
  expect tab.has_text(css("#rider"), "with 48 cases")
  tab.visit("/?cereal=granola&order=39217")
  expect tab.texts(css("#order > p b")) == ["3,269 cases", "47 pallets", "3 trucks"]
  expect tab.count(css("#rider")) == 0
}

test "a short pallet can't ride on a truck that has no free place" {
  tab = open_tab("/?order=22000")
  expect tab.texts(css("#order > p b")) == ["1,834 cases", "27 pallets", "2 trucks"]
  expect tab.count(css("#rider")) == 0
}
