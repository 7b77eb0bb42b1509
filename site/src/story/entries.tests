import test_tabs { BrowserTab, css, wait }
import ../reader { Device, desk, open_page, phone, press, scroll_to }
import ./term { enter }

with test_tabs

const weight_limit = "Pallet weight limit"
const copy_link = "Copy a link to this box"
const own_box = css("#terms button", text: "Use your own box")
const alerts = css(".term [role=alert]")

fn has_copied(tab: BrowserTab, part: Str) -> Bool {
  tab.is_visible("The link is copied.") and (tab.copied() else "").contains(part)
}

test "the first press after a corrected term copies a link that has it" {
  device = each(Device.mouse, Device.touch)
  tab = open_page("/?maxkg=750", device: device)
  enter(tab, weight_limit, "2000")
  tab.type("{weight_limit}, typed", "700")
  press(tab, device, copy_link)
  expect has_copied(tab, "maxkg=700") and tab.count(alerts) == 0
}

test "the first press after a bad entry works, with the number in force" {
  set_time_limit(120s)
  (device, button) = (each(Device.mouse, Device.touch), each(copy_link, own_box, "Start over"))
  tab = open_page("/?maxkg=750", device: device)
  tab.type("{weight_limit}, typed", "2000")
  press(tab, device, button)
  if button == "Start over" {
    expect tab.value("{weight_limit}, typed") == "1000" and tab.count(alerts) == 0
    return
  }

  if button == own_box { tab.click("Cancel") } else { expect has_copied(tab, "maxkg=750") }
  expect tab.has_text(alerts, "“2000” wasn’t used.")
}

test "copying a link repeats a complaint that the stage hides, and no other" {
  (device, is_hidden) = each((Device.mouse, false), (Device.touch, true))
  tab = open_page("/?maxkg=750", device: device)
  tab.type("{weight_limit}, typed", "2000")
  press(tab, device, copy_link)
  expect tab.has_text(css(".toasts"), "“2000” wasn’t used.") == is_hidden
}

type Entry = good | bad | corrected

// The good weight limit makes a row of the ledger wrap, which moves the buttons too.
const terms: List<(Text, Text)> = [
  ("Height limit", "2175"),
  (weight_limit, "382"),
  ("Weekly cartons", "91500"),
  ("Cost of a trip", "950"),
]

const controls: List<Text> = [
  copy_link,
  own_box,
  "Start over",
  "Height limit",
  "Weekly cartons",
  "Cost of a trip, typed",
]

test "a press that leaves an entry does just what Enter and then that press would" {
  set_time_limit(120s)
  (device, window) = each((Device.mouse, desk), (Device.mouse, phone), (Device.touch, phone))
  term = each(0..terms.size)
  (name, good) = terms[term]
  tab = open_page("/", device: device, window: window)
  for i, control in controls {
    // Each control meets every kind of entry, and so does each term.
    entry = Entry.all[(term + i) % Entry.all.size]
    outcomes = [true, false].map(has_entered => {
      // Neither slider's thumb starts in the middle, where it's pressed.
      tab.visit("/?maxkg=750&order=30000")
      tab.set_clipboard("an older link")
      if entry == :corrected { enter(tab, name, "7") }
      tab.type("{name}, typed", if entry == :bad { "7" } else { good })
      if has_entered { tab.press("enter") }
      press(tab, device, control)

      // An entry that's still waiting mustn't undo the press later.
      if tab.is_focused("{name}, typed") { tab.press("enter") }
      (tab.texts(css("#terms, dialog h2")), tab.value("{name}, typed"), tab.copied())
    })

    expect outcomes[1] == outcomes[0]
  }
}

test "an offered size is taken, even if the entry that she leaves for it ends the offer" {
  device = each(Device.mouse, Device.touch)
  tab = open_page("/?size=191", device: device, window: desk)
  ceiling = each("2300", "2180")
  tab.type("Height limit, typed", ceiling)
  press(tab, device, css("#verdict button", text: "192 mm"))
  expect tab.texts(css("#size b")) == ["192 mm"] and tab.value("Height limit") == ceiling
}

test "an entry waits while it's being typed, and Tab uses it or names it" {
  (field, layers_and_trucks) = ("{weight_limit}, typed", css("#to-pallet b, #to-order b"))
  tab = open_page("/?maxkg=750")
  tab.type(field, "381")
  expect tab.texts(layers_and_trucks) == ["7", "4"]
  tab.press("tab")
  expect tab.texts(layers_and_trucks) == ["6", "5"] and tab.count(alerts) == 0
  tab.type(field, "2000")
  tab.press("tab")
  expect tab.has_text(alerts, "“2000” wasn’t used.") and tab.value(field) == "381"
}

test "a slider clears its own term's complaint, and no other" {
  trip = "“7” wasn’t used. Cost of a trip must be a whole number from $100 to $20,000."
  ceiling = "“9” wasn’t used. Height limit must be a whole number from 1,600 mm to 2,600 mm."
  tab = open_page("/")
  enter(tab, "Cost of a trip", "7")
  enter(tab, "Height limit", "9")
  expect tab.texts(alerts) == [ceiling, trip]
  press(tab, :mouse, "Height limit")
  expect tab.texts(css(".settings b"))[0] == "2,100 mm" and tab.texts(alerts) == [trip]
}

test "on a phone, Start over stays under her finger as the complaints go" {
  tab = open_page("/", device: :touch)
  for name in ["Height limit", "Cost of a trip"] { enter(tab, name, "7") }
  tab.focus(copy_link)
  scroll_to(tab, "Start over", 600.0)
  press(tab, :touch, "Start over")
  wait(1s)
  expect tab.count(alerts) == 0 and (tab.bounding_box("Start over").y - 600.0).abs() < 2.0
}
