import test_tabs { css, open_tab }

with test_tabs

test "today's carton needs four trucks, and three millimeters more needs five" {
  tab = open_tab("/")
  expect tab.texts(css("#truck > p b")) == ["26 pallets", "floor space", "21,840 cartons"]
  expect tab.texts(css("#order > p b")) == ["6,667 cases", "96 pallets", "4 trucks"]

  // A pallet of 56 cases weighs 56 × 5.1 + 25 = 310.6 kg, and a weekly truck costs 52 × $1,400.
  tab.type("Width in millimeters", "196")
  expect tab.texts(css("#truck .gauge"))
    == ["Floor space the limit 26 of 26 places", "Weight 8,075.6 kg of 20,000 kg"]
  expect tab.texts(css("#truck > p"))[1]
    == "A full truck carries 12 × 8 × 7 × 26 = 17,472 cartons, 4,368 fewer than today."
  expect tab.texts(css("#order > p b"))
    == ["6,667 cases", "120 pallets", "5 trucks", "$72,800 a year"]
  expect tab.has_text(css("#order"), "costs an extra")
}

test "a short last pallet gets no truck of its own when the one before has room for it" {
  // 46 full pallets of 844 kg fill two trucks to 19,412 kg each, and the last weighs 376 kg.
  tab = open_tab("/?cereal=granola&order=39000")
  expect tab.texts(css("#order > p b"))[..3] == ["3,250 cases", "47 pallets", "2 trucks"]
}
