import test_tabs { BoundingBox, BrowserTab, css, wait }
import ./playing { drawn, left_alone, pick }

with test_tabs

fn is_inside(inner: BoundingBox, outer: BoundingBox) -> Bool {
  inner.x >= outer.x
    and inner.y >= outer.y
    and inner.x + inner.width <= outer.x + outer.width
    and inner.y + inner.height <= outer.y + outer.height
}

// The animal is clear of its card, which shows its name and the button that closes it.
fn expect_in_sight(tab: BrowserTab, name: Str) {
  (panel, screen) = (tab.bounding_box(css("aside")), tab.bounding_box(css(".night")))
  animal = tab.bounding_box(drawn(name))
  expect is_inside(animal, screen) and is_inside(panel, screen) and not animal.overlaps(panel)
  for target in [css("#card h2", text: name), "Close the record"] {
    expect is_inside(tab.bounding_box(target), panel)
  }
}

// Ivy is in the bottom row.
fn late_in_full_moon() -> BrowserTab {
  tab = left_alone("moon", 5, 300)
  tab.resize(390, 800)
  wait(1s)
  tab
}

test "on an upright phone, a lamb in the bottom row can be seen with its card" {
  tab = late_in_full_moon()
  expect tab.bounding_box(drawn("Ivy")).y > 600.0
  tab.tap(drawn("Ivy"))
  expect_in_sight(tab, "Ivy")
  tab.tap("Close the record")
  expect tab.count(css("#card")) == 0
}
