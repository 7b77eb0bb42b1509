import test_tabs { css, open_tab }

with test_tabs

test "a wider carton is drawn shorter, inside the outline of today's" {
  tab = open_tab("/")
  expect tab.texts(css("#size")) == ["193 mm today"] and tab.count(css(".outline")) == 0
  for _ in 0..3 { tab.click("1 mm more") }
  expect tab.texts(css("#size")) == ["196 mm +3"] and tab.count(css(".outline")) == 3
  expect tab.texts(css(".measure")) == ["196 mm", "46 mm", "275.8 mm"]
  expect tab.attribute(css(".carton .front"), "height") == "275.8"
  tab.click("Back to today's size")
  expect tab.texts(css(".measure")) == ["193 mm", "46 mm", "280 mm"]
}

test "another side starts over, but choosing the same side again changes nothing" {
  tab = open_tab("/")
  tab.click("1 mm less")
  tab.click("Width")
  expect tab.texts(css("#size")) == ["192 mm −1"]
  tab.click("Depth")
  expect tab.texts(css(".measure")) == ["193 mm", "46 mm", "280 mm"]
  expect tab.texts(css(".measure.active")) == ["46 mm"]
}

test "nudging stops at the end of the range" {
  tab = open_tab("/")
  tab.click("Depth")
  for _ in 0..10 { tab.click("1 mm less") }
  expect tab.texts(css("#size")) == ["36 mm −10"] and tab.is_disabled("1 mm less")
}
