import test_tabs { BrowserTab, css, role }
import ../reader { Device, open_with, press }
import ./term { enter }

with test_tabs

const weight_limit = "Pallet weight limit"
const copy_link = "Copy a link to this box"
const own_box = css("#terms button", text: "Use your own box")
const complaints = css(".term [role=alert]")

fn open_on(device: Device, link: Str) -> BrowserTab {
  open_with(device, link, if device == :mouse { (1360, 800) } else { (375, 667) })
}

fn has_copied(tab: BrowserTab, part: Str) -> Bool {
  tab.is_visible("The link is copied.") and (tab.copied() else "").split('&').list().has(part)
}

test "the first press after a corrected term copies a link that has it" {
  device = each(Device.mouse, Device.touch)
  tab = open_on(device, "/?maxkg=750")
  enter(tab, weight_limit, "2000")
  tab.type("{weight_limit}, typed", "700")
  press(tab, device, copy_link)
  expect has_copied(tab, "maxkg=700") and tab.count(complaints) == 0
}

test "the first press after a bad entry works, with the number in force" {
  set_time_limit(120s)
  (device, button) = (each(Device.mouse, Device.touch), each(copy_link, own_box, "Start over"))
  tab = open_on(device, "/?maxkg=750")
  tab.type("{weight_limit}, typed", "2000")
  press(tab, device, button)
  if button == "Start over" {
    expect tab.value("{weight_limit}, typed") == "1000" and tab.count(complaints) == 0
    return
  }

  if button == own_box { tab.click("Cancel") } else { expect has_copied(tab, "maxkg=750") }
  expect tab.has_text(complaints, "“2000” wasn’t used.")
}
