import test_tabs { css, open_tab }
import ./rules/carton { Side }
import ./rules/cases { Cereal, Pack }
import ./rules/shipment { Terms }
import ./rules/staircase { Staircase }
import ./samples
import ./words

with test_tabs

test "the verdict names each change, and the size that wins back the first loss" {
  tab = open_tab("/")
  tab.click("Depth")
  for (depth, verdict) in [
    (48, "Every count is the same as today."),
    (49, "This box loses a row and adds a truck. 48 mm wins a row back."),
    (40, "This box gains a row and loses a layer. 46 mm wins a layer back, but loses a row."),
    (36, "This box gains a row, loses 2 layers and adds a truck. 39 mm wins a layer back."),
    (55, "This box loses a row, gains a layer and adds 2 trucks. 53 mm wins part of the row back."),
    (53, "This box loses a row and gains a layer. 48 mm wins a row back, but loses a layer."),
    (46, "This is today’s box. Drag it, or drag the chart."),
  ] {
    tab.type("Depth in millimeters", "{depth}")
    expect tab.texts(css("#verdict")) == [verdict]
  }
}

test "the opening button adds three millimeters and one truck, and then takes them away" {
  tab = open_tab("/")
  expect tab.count(css(".convoy svg")) == 4
  tab.click("Add 3 mm")
  expect tab.count(css(".convoy svg")) == 5 and tab.count(css(".convoy .extra")) == 1
  expect tab.texts(css(".convoy figcaption")) == ["5 trucks a week"]
  expect tab.texts(css("nav .worse i")) == ["−1", "+1"]
  tab.click("Put it back")
  expect tab.count(css(".convoy svg")) == 4 and tab.count(css("nav .worse i")) == 0
}

// How many rows, layers or trucks a verdict says that the box costs.
fn cost_in(verdict: Str, stake: Stake) -> Int {
  first_sentence = verdict.cut('.').0
  deed = if stake == :truck { "adds" } else { "loses" }
  if first_sentence.contains("{deed} a {stake.name}") { return 1 }
  for count in 2..100 {
    if first_sentence.contains("{deed} {count} {stake.name}s") { return count }
  }

  0
}

test "pressing the verdict's size wins back just what it promised" {
  set_time_limit(120s)
  side = Side.all[each(0..Side.all.size)]
  terms = Terms {
    pack: Pack.all[each(0..Pack.all.size)],
    cereal: each(Cereal.flakes, Cereal.muesli),
  }

  tab = open_tab(samples.link_to(side, terms))
  for cliff in Staircase(side, terms).cliffs() {
    tab.type("{words.capitalized(side.name)} in millimeters", "{cliff.lost_at}")
    before = tab.texts(css("#verdict"))[0]
    stake = Stake.all.first_where(stake => cost_in(before, stake) > 0) else continue
    tab.click(css("#verdict button"))
    is_won = cost_in(tab.texts(css("#verdict"))[0], stake) < cost_in(before, stake)
    prize = if is_won { "a" } else { "part of the" }
    promise = " mm wins {prize} {stake.name} back"
    expect before.ends_with("{promise}.") or before.contains("{promise}, but ")
  }
}

test "a size that wins a row back isn't offered without the layer and the truck that it costs" {
  tab = open_tab("/?side=depth&size=49&ceiling=1800")
  expect tab.texts(css("#verdict"))[0]
    .ends_with(" 48 mm wins a row back, but loses a layer and adds a truck.")
  expect tab.texts(css("#layer .advice p"))[1..] == [
    "The nearest depth that wins it back is 48 mm, with 10 cases to a layer, but loses a layer and adds a truck.",
  ]
}
