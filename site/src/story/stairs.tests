import test_tabs { css, open_tab }
import ../reader { go_to }

with test_tabs

test "the reader's step is set beside today's, with the way to the top" {
  tab = open_tab("/")
  tab.type("Width in millimeters", "200")
  go_to(tab, :stairs)
  expect tab.texts(css("#stairs b")) == ["63 cases", "196 to 209 mm"]
  expect tab.count(css("#picture .todays .case")) == 70
    and tab.count(css("#picture .yours .case")) == 63
  expect tab.texts(css("#picture .label")) == ["Today: 70 cases", "Yours: 63 cases"]
  tab.click(css("#stairs button"))
  expect tab.texts(css("#size b")) == ["195 mm"]
  expect tab.texts(css("#stairs p"))[1]
    == "Your step holds 70 cases anywhere from 192 to 195 mm. No step is higher."
}

test "a step goes on where a lost row is made up by a layer" {
  // At 260 mm a pallet has 6 layers of 14 cases, and from 230 to 259 mm it has 7 layers of 12.
  tab = open_tab("/?side=height&size=260&case=eight&cereal=muesli&pallet=american")
  expect tab.texts(css("#stairs p"))[1]
    .starts_with("Your step holds 84 cases anywhere from 230 to 260 mm.")
}
