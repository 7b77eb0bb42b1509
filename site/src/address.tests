import test_tabs { css, open_tab, role, wait }

with test_tabs

const link =
  "/?side=depth&size=49&case=sixteen&cereal=granola&pallet=euro&ceiling=1800&order=20000&trip=950"

test "a link brings back every choice" {
  tab = open_tab(link)
  expect tab.value("Depth in millimeters") == "49"
  settings = ["Case of", "Cereal", "Pallet type"].map(name => tab.value(role(:field, name)))
  expect settings == ["sixteen", "granola", "euro"]
  expect tab.texts(css(".settings b")) == ["1,800 mm", "20,000", "$950"]
}

test "a copied link has a change that was made just before" {
  tab = open_tab(link)
  tab.click("1 mm more")
  tab.click("Copy a link to this box")
  expect (tab.copied() else "").ends_with(link.replace("size=49", "size=50"))
  expect tab.is_visible("The link is copied.")
}

test "the address follows the size without losing the reader's place, and survives a reload" {
  tab = open_tab("/")
  wait(1s)
  expect tab.address() == "/"
  tab.click(css("#to-layer"))
  tab.click("1 mm less")
  wait(1s)
  expect tab.bounding_box(css("#layer")).y == 0.0 and tab.is_focused("1 mm less")
  tab.reload()
  expect tab.texts(css("#size b")) == ["192 mm"]
}

test "a damaged link keeps the parts that make sense" {
  tab = open_tab("/?side=girth&size=99999&case=0&cereal=muesli&ceiling=5&order=lots")
  expect tab.texts(css("#size b")) == ["230 mm"]
  expect tab.texts(css(".settings b")) == ["2,200 mm", "80,000", "$1,400"]
  expect tab.texts(css("#truck [aria-pressed=true]")) == ["Muesli"]
}

test "a link's trip sets the bill, and a bad or missing one gets the usual cost" {
  (trip, extra) = each(("&trip=2000", "$104,000"), ("&trip=99", "$72,800"), ("", "$72,800"))
  expect open_tab("/?size=196{trip}").has_text(css("#order"), "costs an extra {extra} a year")
}
