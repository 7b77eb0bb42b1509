import test_tabs { BrowserTab, css, open_tab, role }

with test_tabs

pub fn enter(tab: BrowserTab, name: Str, typed: Str) {
  tab.type("{name}, typed", typed)
  tab.press("enter")
}

const layers_and_trucks = css("#to-pallet b, #to-order b")

test "a typed order and height limit count exactly, and every control shows them" {
  tab = open_tab("/")
  enter(tab, "Weekly cartons", "83,400")
  enter(tab, "Height limit", "2175")
  expect tab.texts(layers_and_trucks) == ["6", "5"]
  expect tab.texts(css(".settings b")) == ["2,175 mm", "1,000 kg", "83,400", "$1,400"]
  expect ["Height limit", "Weekly cartons"].map(name => tab.value(name)) == ["2175", "83400"]
  expect tab.value("Weekly cartons, typed") == "83400"
  enter(tab, "Height limit", "2,180")
  expect tab.texts(layers_and_trucks) == ["7", "4"]
}

test "a bad entry is named, and changes nothing" {
  set_time_limit(120s)
  tab = open_tab("/?order=83400")
  typed = each("9,999", "150001", "83400.5", "lots", "$20000")
  enter(tab, "Weekly cartons", typed)
  expect tab.texts(role(:alert))
    == ["“{typed}” wasn’t used. Weekly cartons must be a whole number from 10,000 to 150,000."]
  expect tab.value("Weekly cartons") == "83400" and tab.value("Weekly cartons, typed") == "83400"
  expect tab.has_text(css("#order"), "order 83,400 cartons")
}

test "each term takes the ends of its range, and nothing past them" {
  set_time_limit(120s)
  (name, least, most) = each(
    ("Height limit", 1600, 2600),
    ("Pallet weight limit", 250, 1500),
    ("Weekly cartons", 10_000, 150_000),
    ("Cost of a trip", 100, 20_000),
  )
  tab = open_tab("/")
  for (end, past) in [(least, least - 1), (most, most + 1)] {
    enter(tab, name, "{end}")
    expect tab.count(role(:alert)) == 0
    enter(tab, name, "{past}")
    expect tab.count(role(:alert)) == 1 and tab.value("{name}, typed") == "{end}"
  }
}

test "starting over clears a complaint" {
  tab = open_tab("/")
  enter(tab, "Cost of a trip", "")
  expect tab.texts(role(:alert))
    == ["A blank wasn’t used. Cost of a trip must be a whole number from $100 to $20,000."]
  tab.click("Start over")
  expect tab.count(role(:alert)) == 0
}

test "from a typed number, a slider goes to the next notch and then on by notches" {
  (key, stops) = each(("right", ["2180", "2190"]), ("left", ["2170", "2160"]))
  tab = open_tab("/?ceiling=2175")
  expect tab.value("Height limit") == "2175"
  for stop in stops {
    tab.press_in("Height limit", key)
    expect tab.value("Height limit") == stop and tab.value("Height limit, typed") == stop
  }
}

test "a typed trip's cost sets the freight bill" {
  tab = open_tab("/?size=196")
  enter(tab, "Cost of a trip", "$950")
  expect tab.has_text(css("#order"), "A trip costs $950,")
  expect tab.texts(css("tbody tr"))[4] == "Freight a year $197,600 $247,000"
}
