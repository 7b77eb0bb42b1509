import test_tabs { css, open_tab }

with test_tabs

test "the case is drawn with the cartons and the size that the story gives" {
  tab = open_tab("/")
  tab.type("Width in millimeters", "196")
  tab.click(css("#to-case"))
  expect tab.count(css("#picture .carton")) == 12
  expect tab.texts(css(".measure")) == ["402 mm", "286 mm", "286 mm"]
  expect tab.texts(css("#case b")) == ["12 cartons", "402 × 286 × 286 mm"]
}
