import test_tabs { css, open_tab }
import ../reader { all_counts }
import ../samples { salt }

with test_tabs

test "each pattern is drawn with its count, and the fullest is chosen" {
  tab = open_tab("/")
  expect tab.texts(css(".patterns li"))
    == ["Straight 9", "Turned 8", "Two blocks 10", "Three blocks 9", "Pinwheel 8"]
  drawn = Pattern.all.map(pattern => tab.count(css(".pattern-{pattern.name} rect")))
  expect drawn == [9, 8, 10, 9, 8]
  expect tab.texts(css(".patterns [aria-current]")) == ["Two blocks 10"]
  expect tab.texts(css("#layer > p b")) == ["floor space", "10 cases", "6%"]

  // Nine cases of 402 × 286 mm cover 1,034,748 of the pallet's 1,200,000 square millimeters.
  tab.type("Width in millimeters", "196")
  expect tab.texts(css(".patterns [aria-current]")) == ["Three blocks 9"]
  expect tab.texts(css("#layer > p b")) == ["floor space", "9 cases", "14%"]
}

test "three millimeters of height cost a layer, by a single millimeter" {
  tab = open_tab("/")
  expect tab.texts(css("#pallet > p b")) == ["7 layers", "70 cases", "height"]
  tab.click("Height")
  tab.type("Height in millimeters", "283")
  expect tab.texts(css("#pallet > p b")) == ["6 layers", "60 cases", "height"]
  expect tab.texts(css("#pallet > p"))[0].ends_with("With one more it would stand 2,201 mm tall.")
  expect tab.texts(css("#pallet .gauge"))
    == ["Height the limit 1,908 mm of 2,200 mm", "Weight 331 kg of 1,000 kg"]
}

test "cases of eight go on best as a pinwheel" {
  // They measure 203 × 378 mm, which is five by two when straight, and three by four when turned.
  // A straight row of five leaves room for three turned rows of three.
  tab = open_tab("/?case=eight")
  expect tab.texts(css(".patterns li"))
    == ["Straight 10", "Turned 12", "Two blocks 14", "Three blocks 14", "Pinwheel 15"]
  tab.click(css("#to-layer"))
  expect tab.count(css("#picture .case")) == 15
  tab.click(css("#to-case"))
  expect tab.count(css("#picture .carton")) == 8
}

test "each gauge is filled to the share that it states" {
  tab = open_tab("/")
  track = tab.bounding_boxes(css("#pallet .track"))[0]
  bars = tab.bounding_boxes(css("#pallet .track div"))

  // These are 2,180 of 2,200 mm, and 382 of 1,000 kg.
  expect bars.map(bar => (100.0 * bar.width / track.width).round()) == [99.0, 38.0]
}

test "the opening example's layer holds nine cases" {
  // A turned row of four, a straight block of four, and one turned case beside it.
  tab = open_tab("/?size=196")
  expect tab.texts(css("#layer > p b"))[1] == "9 cases"
  expect tab.texts(css(".patterns li"))
    == ["Straight 6", "Turned 8", "Two blocks 8", "Three blocks 9", "Pinwheel 8"]
  expect tab.has_text(css("#layer > p"), "The best of five patterns holds 9 cases, in three blocks")
  expect tab.texts(css("#pallet > p b"))[1] == "63 cases"
  expect tab.texts(css("#order > p b"))[1..3] == ["106 pallets", "5 trucks"]
  expect tab.texts(css("tbody tr"))[3] == "Trucks a week 4 5"
  tab.click(css("#to-layer"))
  expect tab.count(css("#picture .case")) == 9
}

test "the ninth case is lost at 210 mm, which has a flag too" {
  tab = open_tab("/?size=209")
  expect tab.texts(css(".patterns [aria-current]")) == ["Three blocks 9"]
  tab.type("Width in millimeters", "210")
  expect tab.texts(css(".patterns [aria-current]")) == ["Turned 8"]
  expect tab.texts(css(".flags.stake-row li")).ends_with(["196", "210"])
}

test "a pallet that can't bear a whole layer takes part of one, and the page says why" {
  tab = open_tab(salt)
  expect tab.texts(all_counts)[1..] == ["12", "9", "1", "26", "29"]
  expect tab.texts(css("#layer > p"))[0].contains(
    "has places for 21 cases, all turned sideways. The pallet may weigh no more than 250 kg, so"
  )

  // Nine cases of 310 × 170 mm cover 474,300 square millimeters, and each weighs 24.3 kg.
  expect tab.texts(css("#layer > p b")) == ["weight", "9 cases", "60%"]
  expect tab.texts(css("#pallet > p b")) == ["1 layer", "9 cases", "weight"]
  expect tab.texts(css("#pallet .gauge"))[1] == "Weight the limit 243.7 kg of 250 kg"
  expect tab.has_text(css("#truck"), "12 × 9 × 1 × 26 = 2,808 cartons")
  expect tab.texts(css("tbody tr"))[0] == "Cases a layer 9 9 weight"

  // Places come and go with the width, but none of them would get a case.
  expect tab.count(css(".flags li")) == 0
  expect tab.texts(css("#layer .advice p"))
    == ["No width on the chart loses a row.", "No width on the chart gains a row."]
}
