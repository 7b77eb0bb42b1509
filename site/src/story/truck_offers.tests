import test_tabs { css, open_tab }
import ../reader { cases_layers_trucks }
import ../samples { oat_crunch, small_oats }

with test_tabs

const sentences = css(".offers p")
const puffs = "/?name=Puffs&box=202x56x235&grams=500&pack=2x6&side=height"

test "at today's size, the offers replace the three millimeters" {
  tab = open_tab(oat_crunch)
  expect tab.texts(sentences) == [
    "No change on any side’s chart adds a truck.",
    "A width of 195 mm saves 3 trucks and $218,400 a year, at no cost.",
  ]
  expect not tab.is_visible("Add 3 mm") and not tab.is_visible("Put it back")
  tab.click(css("#saving button"))
  expect tab.texts(cases_layers_trucks) == ["6", "6", "8"] and tab.count(css(".convoy svg")) == 8
  expect tab.count(sentences) == 0 and tab.is_focused(css("#carton"))
  tab.click("Put it back")
  expect tab.texts(css("#size")) == ["196 mm today"] and tab.count(sentences) == 2
}

test "an offer names its costs, and goes to its own side" {
  tab = open_tab(puffs)
  expect tab.texts(cases_layers_trucks) == ["6", "8", "6"]
  expect tab.texts(sentences) == [
    "A width of 192 mm adds a truck and $72,800 a year.",
    "A depth of 53 mm saves a truck and $72,800 a year, but loses a layer.",
  ]
  tab.click(css("#saving button"))
  expect tab.value("Depth in millimeters") == "53"
    and tab.texts(cases_layers_trucks) == ["8", "7", "5"]
  tab.click("Put it back")
  tab.click(css("#adding button"))
  expect tab.value("Width in millimeters") == "192" and tab.texts(cases_layers_trucks)[2] == "7"
}

test "the offers follow the reader's terms" {
  tab = open_tab(small_oats)
  expect tab.texts(sentences) == [
    "A height of 218 mm adds a truck and $49,400 a year.",
    "No change on any side’s chart saves a truck.",
  ]
  tab.type("Cost of a trip, typed", "1000")
  tab.press("enter")
  expect tab.texts(sentences)[0] == "A height of 218 mm adds a truck and $52,000 a year."
}

test "our own box keeps its opening" {
  tab = open_tab("/")
  expect tab.is_visible("Add 3 mm") and tab.count(sentences) == 0
}
