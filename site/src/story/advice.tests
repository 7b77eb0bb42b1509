import test_tabs { BrowserTab, css, open_tab }
import ../reader { cases_layers_trucks }
import ../samples
import ../words

with test_tabs

test "the story leads over the nearest cliff, explains it, and leads back" {
  tab = open_tab("/")
  expect tab.texts(css("#layer .advice p")) == [
    "The nearest width that loses a row is 196 mm, with 9 cases to a layer.",
    "The nearest width that gains a row is 173 mm, with 11 cases to a layer, but loses a layer.",
  ]
  tab.click(css("#layer .advice p:first-child button"))
  expect tab.texts(css("#layer .advice p")) == [
    "Your box loses a row. Today’s ships with 10 cases to a layer. End to end, your cases would need "
      + "402 + 402 + 402 = 1,206 mm, which is 6 mm too much.",
    "The nearest width that wins it back is 195 mm, with 10 cases to a layer.",
  ]
  tab.click(css("#layer .advice button"))
  expect tab.texts(css("#size b")) == ["195 mm"] and tab.texts(css("#to-layer b")) == ["10"]
}

test "a narrower box loses a layer, and the truck is won back somewhere else" {
  tab = open_tab("/")
  tab.type("Width in millimeters", "180")
  expect tab.count(css("#layer .lost")) == 0

  // At 191 mm a case is still 293 mm tall, and seven of them overshoot by a millimeter.
  expect tab.texts(css("#pallet .lost p")) == [
    "Your box loses a layer. Today’s ships with 7 layers of 10 cases.",
    "The nearest width that wins it back is 192 mm, with 7 layers of 10 cases.",
  ]
  expect tab.texts(css("#order .lost button")) == ["173 mm"]
}

test "the story says so when no size does better" {
  tab = open_tab("/")
  expect tab.texts(css("#order .advice p"))[1] == "No width on the chart saves a truck."
}

test "two steps down, the story offers part of the way back, and then all of it" {
  tab = open_tab("/")
  tab.click("Depth")
  tab.type("Depth in millimeters", "58")
  expect tab.texts(css("#layer .advice p"))[1..] == [
    "The nearest depth that wins part of it back is 53 mm, with 9 cases to a layer.",
    "The nearest depth that wins it all back is 48 mm, with 10 cases to a layer, but loses a layer.",
  ]
  expect tab.texts(css("#order .advice p"))[1..] == [
    "The nearest depth that wins part of it back is 60 mm, with 5 trucks.",
    "The nearest depth that wins it all back is 53 mm, with 4 trucks.",
  ]
  expect tab.texts(css("#verdict button")) == ["53 mm"]
}

test "two steps down, the blame falls on the layer that the nearest win would bring back" {
  // At 53 mm a layer is three rows of three. At 58 mm a case is 6 × 58 + 10 mm wide.
  tab = open_tab("/?side=depth&size=58")
  expect tab.texts(css("#layer .advice p"))[0]
    .ends_with("358 + 358 + 358 = 1,074 mm, which is 74 mm too much.")
}

test "an offer names no cost that it doesn't have" {
  // Both 40 mm and 46 mm need four trucks.
  tab = open_tab("/?side=depth&size=40")
  expect tab.texts(css("#pallet .advice p"))[1..]
    == ["The nearest depth that wins it back is 46 mm, with 7 layers of 10 cases, but loses a row."]
}

test "the way onto the top step says what it costs too" {
  tab = open_tab("/?side=depth")
  expect tab.texts(css("#stairs p"))[1]
    .ends_with("The top step holds 72, and the nearest way onto it is 40 mm, but loses a layer.")
}

fn counts_shown(tab: BrowserTab) -> List<Int> {
  tab.texts(cases_layers_trucks).filter_map(count => count.to_int())
}

// How an offer has to end, if pressing it changes the counts like this.
fn admission(before: [Int], after: [Int]) -> Text {
  (layers, trucks) = (before[1] - after[1], after[2] - before[2])
  var costs = List<Text>()
  if after[0] < before[0] { costs.push("loses a row") }
  if layers > 0 {
    costs.push(if layers == 1 { "loses a layer" } else { "loses {layers} layers" })
  }

  if trucks > 0 {
    costs.push(if trucks == 1 { "adds a truck" } else { "adds {trucks} trucks" })
  }

  match costs {
    [] => ""
    [only] => "{only}."
    [first, second] => "{first} and {second}."
    else => panic("a win can't cost all three")
  }
}

const places_to_offer: List<Text> = [
  "#verdict",
  "#layer .advice p:nth-child(2)",
  "#layer .advice p:nth-child(3)",
  "#pallet .advice p:nth-child(2)",
  "#pallet .advice p:nth-child(3)",
  "#order .advice p:nth-child(2)",
  "#order .advice p:nth-child(3)",
  "#stairs p:has(.link)",
]

test "every size that's offered as a win names just what pressing it costs" {
  set_time_limit(120s)
  samples.show(samples.every_kind, :carton, (tab, plan) => {
    before = counts_shown(tab)
    offers = places_to_offer.filter(place => tab.count(css("{place} .link")) > 0)

    // The page's only other sizes are those that it gives as the nearest loss, and the
    // opening's, which truck_offers.tests presses.
    losses = tab.count(css(".advice:not(.lost) p:first-child .link"))
    expect tab.count(css(".link")) == offers.size + losses + tab.count(css(".offers .link"))

    for place in offers {
      offer = tab.texts(css(place))[0]
      tab.fire_event(css("{place} .link"), "click")
      expect tab.texts(css("#size b")) != ["{plan.resize.size} mm"]
      expect (offer.cut_text(", but ").1 else "") == admission(before, counts_shown(tab))
      tab.type("{words.capitalized(plan.resize.side.name)} in millimeters", "{plan.resize.size}")
    }
  })
}
