import test_tabs { css, open_tab }

with test_tabs

test "the verdict names each change, and the size that wins back the first loss" {
  tab = open_tab("/")
  tab.click("Depth")
  for (depth, verdict) in [
    (48, "Every count is the same as today."),
    (49, "This box loses a row and adds a truck. 48 mm wins a row back."),
    (40, "This box gains a row and loses a layer. 46 mm wins a layer back."),
    (36, "This box gains a row, loses 2 layers and adds a truck. 39 mm wins a layer back."),
    (55, "This box loses a row, gains a layer and adds 2 trucks. 53 mm wins part of the row back."),
    (53, "This box loses a row and gains a layer. 48 mm wins a row back."),
    (46, "This is today’s box. Drag it, or drag the chart."),
  ] {
    tab.type("Depth in millimeters", "{depth}")
    expect tab.texts(css("#verdict")) == [verdict]
  }
}

test "the opening button adds three millimeters and one truck, and then takes them away" {
  tab = open_tab("/")
  expect tab.count(css(".convoy svg")) == 4
  tab.click("Add 3 mm")
  expect tab.count(css(".convoy svg")) == 5 and tab.count(css(".convoy .extra")) == 1
  expect tab.texts(css(".convoy figcaption")) == ["5 trucks a week"]
  expect tab.texts(css("nav .worse i")) == ["−2", "+1"]
  tab.click("Put it back")
  expect tab.count(css(".convoy svg")) == 4 and tab.count(css("nav .worse i")) == 0
}
