import test_tabs { css, open_tab, role }
import ../reader { cases_layers_trucks }
import ../samples { small_oats }
import ./term { enter }

with test_tabs

const weight_limit = "Pallet weight limit"
const weight_field = "Pallet weight limit, typed"

const stack = css("#pallet > p b")
const order = css("#order > p b")

test "a pallet may weigh just the typed limit, and a kilogram less takes a layer off" {
  tab = open_tab("/")
  expect tab.value(weight_field) == "1000"
  enter(tab, weight_limit, "382")
  expect tab.texts(cases_layers_trucks) == ["10", "7", "4"]
    and tab.texts(stack)[2] == "height and weight"
  expect tab.texts(css("#pallet .gauge"))[1] == "Weight the limit 382 kg of 382 kg"
  enter(tab, weight_limit, "381")
  expect tab.texts(stack) == ["6 layers", "60 cases", "weight"]
  expect tab.texts(order)[1..] == ["112 pallets", "5 trucks"]
  enter(tab, weight_limit, "250")
  expect tab.texts(stack) == ["4 layers", "40 cases", "weight"]
  expect tab.texts(order)[1..] == ["167 pallets", "7 trucks"]
}

test "a higher weight limit gives muesli another layer, but the trailer still carries 20 tonnes" {
  tab = open_tab("/?cereal=muesli&maxkg=1500")
  expect tab.texts(stack) == ["7 layers", "70 cases", "height"]
  expect tab.texts(css("#pallet .gauge"))[1] == "Weight 1,096 kg of 1,500 kg"
  expect tab.texts(css("#truck > p b"))[..2] == ["18 full pallets", "weight"]
  expect tab.texts(order)[1..] == ["96 pallets", "6 trucks"]
  tab.visit("/?cereal=muesli")
  expect tab.texts(stack) == ["6 layers", "60 cases", "weight"]
  expect tab.texts(css("#truck > p b"))[0] == "21 full pallets"
}

test "the weight limit holds for today's box too, so a lighter layer can save a truck" {
  tab = open_tab("/?cereal=granola&maxkg=700")
  expect tab.texts(cases_layers_trucks) == ["10", "5", "6"]
  tab.type("Width in millimeters", "196")
  expect tab.texts(css("#verdict strong"))
    == ["This box loses a row, gains a layer and saves a truck."]
  expect tab.has_text(css("#order"), "saves $72,800 a year")
  expect tab.texts(css("tbody tr"))[..2]
    == ["Cases a layer 10 9 floor space", "Layers a pallet 5 6 weight"]
  expect tab.texts(css("tbody tr"))[3] == "Trucks a week 6 5"
}

test "the opening's offers follow the weight limit" {
  tab = open_tab("{small_oats}&maxkg=500")
  expect tab.texts(stack) == ["5 layers", "40 cases", "weight"]
  expect tab.texts(cases_layers_trucks) == ["8", "5", "7"] and tab.texts(order)[1] == "209 pallets"
  expect tab.texts(css("tbody tr"))[4] == "Freight a year $345,800 $345,800"
  expect tab.texts(css(".offers p")) == [
    "A depth of 45 mm adds a truck and $49,400 a year.",
    "No change on any side’s chart saves a truck.",
  ]
  tab.click(css("#adding button"))
  expect tab.texts(cases_layers_trucks) == ["11", "3", "8"]
  expect tab.texts(css("#pallet > p"))[0].ends_with("With one more it would weigh 500.2 kg.")
}

test "a bad weight limit is refused with the range, and the limit stays" {
  tab = open_tab("/?maxkg=750")
  for typed in ["249", "1,501", "750.5", ""] {
    enter(tab, weight_limit, typed)
    named = if typed.is_empty() { "A blank" } else { "“{typed}”" }
    expect tab.texts(role(:alert)) == [
      "{named} wasn’t used. Pallet weight limit must be a whole number from 250 kg to 1,500 kg.",
    ]
    expect tab.value(weight_field) == "750"
    expect tab.texts(css("#pallet .gauge"))[1] == "Weight 382 kg of 750 kg"
  }
}

test "a link with a bad weight limit, or none, gets 1,000 kg" {
  tab = open_tab("/?{each("maxkg=99", "maxkg=heavy", "maxkg=1501", "maxkg=750.5", "maxkg=", "")}")
  expect tab.value(weight_field) == "1000" and tab.texts(cases_layers_trucks) == ["10", "7", "4"]
}

test "the weight limit stays through a change of side, size or box" {
  tab = open_tab("/?maxkg=381")
  tab.click("Depth")
  tab.click("1 mm more")
  tab.click(css("#terms button", text: "Use your own box"))
  tab.type(css("dialog [aria-label=Name]"), "Mine")
  tab.press("enter")
  expect tab.texts(css("bdi")) == ["Mine"]
  expect tab.value(weight_field) == "381" and tab.texts(cases_layers_trucks) == ["10", "6", "5"]
}

test "a copied link has the weight limit and every other term, and starting over undoes them" {
  tab = open_tab("{small_oats}&maxkg=500")
  tab.type("Pallet type", "48 × 40 in")
  enter(tab, "Height limit", "2,175")
  enter(tab, weight_limit, "625")
  tab.click("Depth")
  tab.type("Depth in millimeters", "58")
  expect tab.texts(cases_layers_trucks) == ["12", "4", "7"]
  tab.click("Copy a link to this box")

  theirs = open_tab("/?{(tab.copied() else "").cut('?').1 else ""}", browser: "theirs")
  expect theirs.texts(css("article, nav, .chart")) == tab.texts(css("article, nav, .chart"))
  expect theirs.texts(css(".settings b")) == ["2,175 mm", "625 kg", "83,400", "$950"]
  expect theirs.value(role(:field, "Pallet type")) == "american"
  expect theirs.value("Depth in millimeters") == "58" and theirs.texts(css("bdi")) == ["Oats"]

  tab.click("Start over")
  expect tab.value(weight_field) == "1000" and tab.texts(cases_layers_trucks) == ["10", "7", "4"]
  expect tab.count(css("bdi")) == 0
}
