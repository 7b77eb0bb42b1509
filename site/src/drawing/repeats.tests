import test_tabs { BrowserTab, css, open_tab, wait }
import ../reader { cases_layers_trucks, open_page }
import ../rules/shipment { Terms }
import ../samples { big, oat_crunch, salt, tea }
import ./camera { Point }
import ./fleet
import ./pallets
import ./survey { Survey }
import ./trucks

with test_tabs

fn number(tab: BrowserTab, attribute: Str) -> F64 {
  lowest = tab.attribute(css("g:not(.arriving) > .tier > .print"), attribute) else ""
  lowest.to_float() else panic("{lowest} isn't a number")
}

fn around(middle: Point, length: F64, width: F64) -> Solid {
  Solid { x: middle.x - length / 2.0, y: middle.y - width / 2.0, length, width, height: 0.0 }
}

test "a crowded stack has a print for each layer, and its stamp has every case of one" {
  tab = open_page(tea, chapter: :pallet)
  expect tab.texts(cases_layers_trucks) == ["48", "15", "3"]
  expect tab.count(css("pattern .case")) == 48 and tab.count(css(".tier .print")) == 15

  // Each layer is 160 mm above the last, over the middle of the pallet.
  camera = pallets.pallet_camera(Terms { pallet: :american, height_limit: 2600 })
  picture = Survey { tab, camera, slack: 0.5 }
  for middle in picture.middles(".print", i => 80.0 + 160.0 * F64(i)) {
    expect picture.is_near(middle.x, 1219.0 / 2.0) and picture.is_near(middle.y, 1016.0 / 2.0)
  }

  // The stamp starts where the lowest print does, so that print shows it just where it was drawn.
  (x, y) = (number(tab, "x"), number(tab, "y"))
  expect tab.attribute(css("pattern > g"), "transform") == "translate({-x} {-y})"
}

test "a crowded truck has a print for each pallet, and its stamp has every column of one" {
  tab = open_page(tea, chapter: :truck)
  expect tab.count(css(".load .print")) == 26
  expect tab.count(css("pattern .top:not(.paint-wood)")) == 48

  // These pallets are turned, and stand 2,550 mm tall from 150 mm below their cases.
  picture = Survey { tab, camera: trucks.truck_camera(), slack: 2.0 }
  places = picture.middles(".print", _ => 1125.0).map(middle => around(middle, 1016.0, 1219.0))
  picture.expect_packed(places, Solid { length: 13_500.0, width: 2450.0, height: 0.0 })
}

test "on a truck, a pallet that can't bear a whole layer has just the cases that are counted" {
  tab = open_page(salt, chapter: :truck)
  expect tab.count(css(".load .print")) == 26
  expect tab.count(css("pattern .top:not(.paint-wood)")) == 9
}

test "a crowded fleet has every truck and pallet, and the extra trucks are marked" {
  tab = open_page(big, chapter: :order)
  expect tab.texts(cases_layers_trucks) == ["6", "2", "127"]
  expect tab.count(css("#picture .truck")) == 127 and tab.count(css("#picture .extra")) == 127 - 85
  expect tab.count(css(".print[fill='url(#stamp-{Int(Ink.extra_truck)})']")) == 126 - 85

  // 4,167 pallets fill 126 trucks, and leave nine for the last.
  for ink in [Ink.truck, Ink.extra_truck] {
    expect tab.count(css("#original-{Int(ink)} .load")) == 33
  }

  expect tab.count(css("#original-{Int(Ink.extra_truck)} .paint-alarm.top")) == 2
  expect tab.count(css(".truck .load")) == 9

  picture = Survey { tab, camera: fleet.fleet_camera(127), slack: 30.0 }
  places = picture.middles(".print", _ => 600.0).map(middle => around(middle, 16_250.0, 2450.0))
  expect places.size == 126
  picture.expect_packed(places, Solid { length: 1e6, width: 1e6, height: 0.0 })
}

test "our own fleet is stamped too, where a low weight limit makes it a crowd" {
  // A pallet takes one layer of 10 cases, so 12,500 cases need 1,250 pallets.
  tab = open_page("/?cereal=muesli&order=150000&maxkg=250", chapter: :order)
  expect tab.count(css("#picture .truck")) == 49 and tab.count(css(".truck .print")) == 48
  expect tab.count(css("pattern .load")) == 26 and tab.count(css(".truck .load")) == 2
}

test "a client's eight trucks are all painted from shapes, each in its own place" {
  tab = open_page("{oat_crunch}&size=195", chapter: :order)
  tab.focus("Start over")
  wait(1s)
  expect tab.count(css(".stage.on-terms .truck")) == 8 and tab.count(css("pattern, .print")) == 0

  // 186 pallets fill seven trucks, and leave four for the last.
  expect tab.count(css(".copy[marker-start='url(#shapes-{Int(Ink.truck)})']")) == 7
  expect tab.count(css("#shapes-{Int(Ink.truck)} .load")) == 26
  expect tab.count(css(".truck .load")) == 4

  // They park four abreast, and each copy starts at its trailer's far corner.
  camera = fleet.fleet_camera(8)
  for i in 0..7 {
    (x, y) = camera.project(Point { x: F64(i / 4) * 20_000.0, y: F64(i % 4) * 6400.0 })
    expect tab.count(css(".copy[d='M{x} {y}h1']")) == 1
  }

  (x, y) = camera.project(Point {})
  expect tab.count(css("marker[refX='{x}'][refY='{y}']")) == 1
}

test "up to a dozen trucks are copied, with the extra ones marked, and more are stamped" {
  // A truck takes 11,232 cartons at today's 195 mm, and 7,488 at 196 mm.
  link = "/?name=Oats&box=195x72x295&grams=540&pack=2x6&size=196"
  tab = open_page("{link}&order=89856", chapter: :order)
  expect tab.count(css(".truck")) == 12 and tab.count(css("pattern, .print")) == 0
  expect tab.count(css(".copy")) == 11
  expect tab.count(css(".extra .copy[marker-start='url(#shapes-{Int(Ink.extra_truck)})']")) == 3
  expect tab.count(css("#shapes-{Int(Ink.extra_truck)} .paint-alarm.top")) == 2

  larger = open_page("{link}&order=89857", chapter: :order)
  expect larger.count(css(".print")) == 12 and larger.count(css("marker, .copy")) == 0
}

// If it didn't, Chromium would leave the copies with the hairlines that they had as the flight
// began.
test "the copies' original changes with the zoom, until the camera lands" {
  tab = open_tab("{oat_crunch}&size=195")
  tab.click(css("#to-order"))
  wait(100ms)
  expect tab.attribute(css("marker"), "markerWidth") != "1"
  wait(2s)
  expect tab.attribute(css("marker"), "markerWidth") == "1"
}

const repeats = css("pattern, .print, marker, .copy")

test "our own fleet is drawn up to 17 trucks, and stamped from 18" {
  tab = open_page("/?cereal=muesli&maxkg=250&order=53040", chapter: :order)
  expect tab.count(css(".truck")) == 17 and tab.count(css(".truck .load")) == 442
  expect tab.count(repeats) == 0

  larger = open_page("/?cereal=muesli&maxkg=250&order=53041", chapter: :order)
  expect larger.count(css(".truck")) == 18 and larger.count(css(".truck .print")) == 17
  expect larger.count(css(".truck .load")) == 1 and larger.count(css("marker, .copy")) == 0
  expect larger.count(css(".fleet > :last-child .load")) == 1
}

test "a client's fleet is drawn up to five trucks, and copied from six" {
  link = "/?name=Oats&box=196x72x295&grams=540&pack=2x6"
  tab = open_page("{link}&order=37440", chapter: :order)
  expect tab.count(css(".truck")) == 5 and tab.count(css(".truck .load")) == 130
  expect tab.count(repeats) == 0

  larger = open_page("{link}&order=37441", chapter: :order)
  expect larger.count(css(".truck")) == 6 and larger.count(css(".truck .copy")) == 5
  expect larger.count(css(".truck .load")) == 1 and larger.count(css("pattern, .print")) == 0
  expect larger.count(css(".fleet > :last-child .load")) == 1
  expect larger.texts(css("#picture .label"))[5] == "1 pallet"
}

test "a client's stack is drawn up to 150 cases, and stamped past that" {
  link = "/?name=Low&box=193x46x150&grams=400&pack=1x8"
  tab = open_page("{link}&ceiling=1909", chapter: :pallet)
  expect tab.count(css(".tier")) == 10 and tab.count(css(".tier .case")) == 150
  expect tab.count(css(".tier .case:nth-child(15):last-child")) == 10 and tab.count(repeats) == 0

  taller = open_page("{link}&ceiling=1910", chapter: :pallet)
  expect taller.count(css(".tier .print")) == 11 and taller.count(css(".tier .case")) == 0
  expect taller.count(css("pattern .case")) == 15
}
