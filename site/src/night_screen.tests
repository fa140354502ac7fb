import test_tabs { BoundingBox, BrowserTab, css, open_tab, wait }
import ./nights { Night }
import ./playing {
  drawn, first_night, left_alone, pass, pen, pick, reach_dawn, saved_flock, still_screen,
}
import ./sample_journals { flock_night, oldest_of_thirty, oldest_under_the_lamp }
import ./samples { largest_spring }

with test_tabs

fn is_inside(inner: BoundingBox, outer: BoundingBox) -> Bool {
  inner.x >= outer.x
    and inner.y >= outer.y
    and inner.x + inner.width <= outer.x + outer.width
    and inner.y + inner.height <= outer.y + outer.height
}

// The animal is clear of its card, which shows its name and the button that closes it.
fn expect_in_sight(tab: BrowserTab, name: Str) {
  (panel, screen) = (tab.bounding_box(css("aside")), tab.bounding_box(css(".night")))
  animal = tab.bounding_box(drawn(name))
  expect is_inside(animal, screen) and is_inside(panel, screen) and not animal.overlaps(panel)
  for target in [css("#card h2", text: name), "Close the record"] {
    expect is_inside(tab.bounding_box(target), panel)
  }
}

// Ivy is in the bottom row.
fn late_in_full_moon() -> BrowserTab {
  tab = left_alone(:moon, 5, 300)
  tab.resize(390, 800)
  wait(1s)
  tab
}

test "on an upright phone, a lamb in the bottom row can be seen with its card" {
  tab = late_in_full_moon()
  expect tab.bounding_box(drawn("Ivy")).y > 600.0
  tab.tap(drawn("Ivy"))
  expect_in_sight(tab, "Ivy")
  tab.tap("Close the record")
  expect tab.count(css("#card")) == 0
}

test "a notice doesn't cover a card's name or its animal, at either end of a phone" {
  tab = late_in_full_moon()
  lamb = each("Ivy", "Bo")
  tab.tap(drawn(lamb))
  tab.click("Rub with Tilda's bedding")
  wait(1s)
  for target in [drawn(lamb), css("#card header")] {
    expect not tab.bounding_box(css(".toast")).overlaps(tab.bounding_box(target))
  }
}

test "a tap opens a card at its name, however far the last one was scrolled" {
  tab = late_in_full_moon()
  tab.tap(drawn("Ivy"))
  tab.scroll_by(css("aside"), 0.0, 2000.0)
  tab.tap(drawn("Bud"))
  expect is_inside(tab.bounding_box(css("#card .doing")), tab.bounding_box(css("aside")))
}

test "on a small phone that's on its side, a tap brings the card's name out from under the map" {
  tab = late_in_full_moon()
  tab.resize(568, 320)
  wait(1s)
  tab.tap(drawn("Ivy"))
  expect_in_sight(tab, "Ivy")
}

// The rush has the same floor as the first night on a phone, and Full moon has one more row.
test "in a window of any shape, a card leaves its animal in sight wherever that goes" {
  set_time_limit(120s)
  night = each(Night.rush, Night.moon)
  (width, height) = each((320, 568), (390, 800), (360, 1000), (700, 700), (768, 1024), (640, 360))
  tab = left_alone(night, 5, 300)
  tab.set_reduced_motion(true)
  tab.resize(width, height)
  shed = night.begin(5)
  (ewes, lamb) = (shed.ewes.map(ewe => ewe.name), shed.births[0].name)

  // These three and the last are in different rows, and then the last is led up to a pen.
  for ewe in [ewes[0], ewes[3], ewes[6], ewes[ewes.size - 1]] {
    pick(tab, ewe)
    expect_in_sight(tab, ewe)
  }

  tab.click("Put her in a pen")
  expect_in_sight(tab, ewes[ewes.size - 1])

  pick(tab, lamb)
  for button in ["Put under the lamp"] + ewes.map(ewe => "Carry to {ewe}") {
    tab.click(button)
    expect_in_sight(tab, lamb)
  }

  tab.scroll_by(css("aside"), 0.0, 2000.0)
  expect_in_sight(tab, lamb)
}

test "an upright phone has the same diary as a wide screen, by touch or by keyboard" {
  tab = left_alone(:moon, 5, each(300, 420))
  lines = tab.texts(css(".diary li"))
  expect lines.size == 9 and not tab.is_visible("Diary")
  tab.resize(390, 800)
  wait(1s)
  tab.tap(drawn("Ivy"))
  tab.press("escape")

  tab.tap("Diary")
  wait(1s)
  expect tab.texts(css("dialog .diary li")) == lines
  expect is_inside(tab.bounding_box(css("dialog .diary")), tab.bounding_box(css(".night")))
  tab.tap("Close the diary")
  expect tab.count(css("dialog")) == 0

  tab.focus("How to play")
  tab.press("tab")
  tab.press("enter")
  expect tab.texts(css("dialog .diary li")) == lines
  tab.press("escape")
  expect tab.count(css("dialog")) == 0 and tab.is_focused("Diary")
}

test "the night waits while the diary covers it" {
  tab = late_in_full_moon()
  tab.click("Play")
  tab.click("Diary")
  wait(1m)
  tab.click("Close the diary")
  expect tab.texts(css(".clock")) == ["3:00 am"]
  wait(750ms)
  expect tab.texts(css(".clock")) == ["3:01 am"]
}

fn expect_each_to_open(tab: BrowserTab, names: [Text]) {
  for name in names {
    tab.tap(drawn(name))
    expect tab.texts(css("#card h2")) == [name]
    tab.tap("Close the record")
    wait(1s)
  }
}

const thirty_names = largest_spring(0).begin().births.map(birth => birth.name)

test "on a phone, each of thirty lambs' cards opens at a tap" {
  set_time_limit(120s)
  tab = still_screen(390, flock_night(largest_spring(0), 400, is_advised: each(true, false)))
  expect Set.of(tab.texts(css(".lamb-tag"))).size == 30
  expect_each_to_open(tab, thirty_names)
}

test "on a phone, the card of each of twelve lambs under the lamp opens at a tap" {
  set_time_limit(120s)
  expect_each_to_open(still_screen(390, oldest_of_thirty(12, :lamp)), thirty_names[..12])
}

test "with all thirty lambs in one place, a tap on one leads to each of the others" {
  set_time_limit(120s)
  tab = still_screen(390, oldest_of_thirty(30, each(Place.lamp, Place.beside(9))))
  tab.tap(drawn(thirty_names[29]))
  for name in thirty_names[..29] {
    wait(1s)
    tab.tap("Open {name}'s card")
    expect tab.texts(css("#card h2")) == [name]
  }
}

// Their names, belly bars and bubbles count as parts of them. On a phone, the first pen is just
// above the shelf.
test "no bottle covers any part of a lamb, however many are under the lamp or in the first pen" {
  set_time_limit(120s)
  (count, place) = each((10, Place.lamp), (30, Place.lamp), (10, Place.beside(9)))
  tab = still_screen(390, oldest_of_thirty(count, place))
  if place != :lamp { pen(tab, "Ewe 9") }
  pass(tab, 90)
  if place == :lamp { expect tab.count(css("#shed .bubble.hungry")) >= count }
  for (width, height) in [(1280, 800), (390, 800)] {
    tab.resize(width, height)
    wait(1s)
    bottles = [1, 2, 3, 4].map(number => tab.bounding_box(drawn("Bottle {number}")))
    for name in thirty_names[..count] {
      lamb = tab.bounding_box(drawn(name))
      expect not bottles.any(bottle => bottle.overlaps(lamb))
    }
  }
}

test "with ten lambs under the lamp, each bottle can be dragged to one" {
  set_time_limit(120s)
  tab = still_screen(390, oldest_of_thirty(10, :lamp))
  tab.resize(each(1280, 390), 800)
  pass(tab, 40)
  for (number, lamb) in [(4, 0), (3, 2), (2, 7), (1, 9)] {
    tab.drag(drawn("Bottle {number}"), drawn(thirty_names[lamb]))
    expect tab.attribute(drawn(thirty_names[lamb], ".belly"), "width") == "34"
    expect tab.count(css(".bottle")) == number - 1
  }
}

fn warning_on_leaving(tab: BrowserTab) -> List<Text> {
  tab.click("Leave the shed")
  tab.texts(css("dialog :is(h2, p)"))
}

test "leaving the shed during a single night warns that the night will be lost" {
  expect warning_on_leaving(first_night()) == ["Leave the shed?", "This night will be lost."]
}

test "leaving a flock's night says that it will begin again, or after dawn that it's settled" {
  tab = open_tab("/")
  tab.click("Your flock")
  expect warning_on_leaving(tab)
    == ["Leave the shed?", "This night will begin again when you come back."]
  tab.click("Stay")
  reach_dawn(tab, saved_flock(tab).spring())
  expect warning_on_leaving(tab)
    == ["Leave the shed?", "This year is settled, and you'll come back to its summer."]
}

// How many of the oldest lambs stand in each row, from the back. Those in a row are next in age.
fn rows(tab: BrowserTab, count: Int) -> List<Int> {
  var lengths = List<Int>(), depth = 0.0
  for id in 0..count {
    y = tab.bounding_box(css("#lamb-{id} .track")).y
    expect y > depth - 1.0
    if y > depth + 1.0 { lengths.push(1) } else { lengths[lengths.size - 1] += 1 }
    depth = y
  }

  lengths
}

test "seven lambs on a single night, or six on a flock's, stand in one row and aren't huddled" {
  set_time_limit(120s)
  journal = each(oldest_under_the_lamp(7), oldest_of_thirty(6, :lamp))
  tab = still_screen(1280, journal)
  expect rows(tab, journal.moves.size) == [journal.moves.size]
  for birth in journal.deal.begin().births[..journal.moves.size] {
    pick(tab, birth.name)
    expect tab.texts(css("#card h2")) == [birth.name]
    expect not tab.has_text(css("#card"), "Huddled with")
  }
}

test "seven lambs on a flock's night stand four behind and three in front, and are huddled" {
  tab = still_screen(1280, oldest_of_thirty(7, :lamp))
  expect rows(tab, 7) == [4, 3]
  pick(tab, thirty_names[0])
  expect tab.has_text(css("#card"), "Huddled with")
  expect tab.texts(css("#card .huddle button")) == thirty_names[1..7]
}
