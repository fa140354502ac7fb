import json
import test_tabs { BrowserTab, css }
import ./chores { Chore }
import ./journal { Journal, Move }
import ./playing { drawn, first_night, pass, still_screen, tag }
import ./sample_journals { oldest_of_thirty, oldest_under_the_lamp }

with test_tabs

// Animals walk to their places, and can't be picked up there until they arrive.
fn drag(tab: BrowserTab, from: Str, to: Str) {
  tab.drag(drawn(from), drawn(to))
  test_tabs.wait(1s)
}

fn lift(tab: BrowserTab, label: Str, over: Str) {
  tab.hover(drawn(label))
  tab.pointer_down()
  tab.hover(drawn(over))
}

fn finger_on(tab: BrowserTab, label: Str, finger: Int) {
  box = tab.bounding_box(drawn(label))
  tab.finger_down(drawn(label), box.width / 2.0, box.height / 2.0, finger: finger)
}

fn at_ten_past_one() -> BrowserTab {
  tab = first_night()
  drag(tab, "Peggy", "Pen 1")
  drag(tab, "Isla", "Pen 2")
  pass(tab, 70)
  tab
}

test "a lamb is adopted by dragging, on a wide screen or a phone" {
  set_time_limit(120s)
  tab = at_ten_past_one()
  if each("wide", "phone") == "phone" { tab.resize(390, 800) }
  test_tabs.wait(1s)
  expect (tag(tab, "Peggy"), tag(tab, "Isla")) == ("Peggy room for 1", "Isla 1 too many")
  drag(tab, "Jet", "Peggy")
  pass(tab, 1)
  expect tab.count(drawn("Jet", ".refused")) == 1
  drag(tab, "Peggy's bedding", "Jet")
  pass(tab, 1)
  expect tab.count(drawn("Jet", ".sucking")) == 1
  expect (tag(tab, "Peggy"), tag(tab, "Isla")) == ("Peggy just enough", "Isla just enough")
  expect tab.texts(drawn("Peggy's bedding")) == ["14"]
}

test "each mother says what she'd make of a carried lamb, and Escape puts it back" {
  tab = at_ten_past_one()
  lift(tab, "Jet", "Heat lamp")
  expect tab.texts(css(".verdict")) == ["accepts", "refuses"]
  tab.press("escape")
  tab.pointer_up()
  expect tab.count(css(".verdict")) == 0 and tag(tab, "Isla") == "Isla 1 too many"
}

test "a drop that does nothing says why, and costs nothing" {
  tab = at_ten_past_one()
  drag(tab, "Jet", "Pen 3")
  expect tab.is_visible("Put a lamb down beside a ewe, or under the lamp.")
  drag(tab, "Bess", "Pen 1")
  expect tab.is_visible("Peggy is in that pen. Turn her out first.")
  drag(tab, "Bottle 3", "Ivy")
  expect tab.is_visible("Ivy is too full for a bottle.") and tab.count(css(".bottle")) == 3
}

test "a bottle fills a lamb under the lamp, and is used up" {
  tab = at_ten_past_one()
  drag(tab, "Jet", "Heat lamp")
  pass(tab, 60)
  expect tab.count(drawn("Jet", ".bubble.hungry")) == 1
  drag(tab, "Bottle 1", "Jet")
  expect tab.attribute(drawn("Jet", ".belly"), "width") == "34" and tab.count(css(".bottle")) == 2
}

test "a finger can pen a ewe, and a second finger doesn't drop her" {
  tab = first_night()
  tab.resize(390, 760)
  test_tabs.wait(1s)
  tab.finger_down("Peggy", 35.0, 40.0)
  tab.finger_move(drawn("Pen 2"), 60.0, 60.0)
  tab.finger_down(drawn("Pen 3"), 60.0, 60.0, finger: 2)
  tab.finger_up(finger: 2)
  expect tab.count(css(".held")) == 1
  tab.finger_up()
  test_tabs.wait(1s)
  expect tab.bounding_box("Peggy").overlaps(tab.bounding_box(drawn("Pen 2")))
  expect tab.count(css(".held")) == 0 and tab.count(css("#card")) == 0
  tab.tap("Peggy")
  expect tab.is_visible("Turn her out")
}

test "a second finger that lands on another ewe doesn't drop the first" {
  tab = first_night()
  tab.resize(390, 760)
  test_tabs.wait(1s)
  tab.finger_down("Peggy", 35.0, 40.0)
  tab.finger_move(drawn("Pen 2"), 60.0, 60.0)
  tab.finger_down("Isla", 35.0, 40.0, finger: 2)
  tab.finger_up(finger: 2)
  tab.finger_up()
  test_tabs.wait(1s)
  expect tab.bounding_box("Peggy").overlaps(tab.bounding_box(drawn("Pen 2")))
}

test "a drag belongs to the finger that began it, whatever another one touches" {
  set_time_limit(120s)
  tab = at_ten_past_one()
  tab.resize(390, 760)
  test_tabs.wait(1s)
  for other in ["Ivy", "Bess", "Bottle 1", "Isla's bedding", "Pen 3"] {
    for (over, status) in [("Heat lamp", "Isla just enough"), ("Pen 2", "Isla 1 too many")] {
      finger_on(tab, "Jet", 1)
      tab.finger_move(drawn(over), 60.0, 60.0)
      finger_on(tab, other, 2)
      if over == "Pen 2" { tab.finger_move(drawn("Pen 3"), 40.0, 40.0, finger: 2) }
      tab.finger_up(finger: 2)
      expect tab.count(css(".lamb.held")) == 1
      tab.finger_up()
      test_tabs.wait(1s)
      expect tag(tab, "Isla") == status and tab.count(css(".held, .carried, #card")) == 0
    }
  }
}

test "a lamb that's still in hand at dawn isn't moved" {
  set_time_limit(120s)
  tab = at_ten_past_one()
  lift(tab, "Jet", "Heat lamp")
  tab.press("h")
  test_tabs.wait(1m)
  tab.pointer_up()
  expect tab.is_visible("The night is over.") and tag(tab, "Isla") == "Isla 1 too many"
}

// The point that's these fractions of the way across something and down it, in pixels.
fn part_way(tab: BrowserTab, target: Str, across: F64, down: F64) -> (F64, F64) {
  box = tab.bounding_box(target)
  (box.x + box.width * across, box.y + box.height * down)
}

fn middle(tab: BrowserTab, target: Str) -> (F64, F64) { part_way(tab, target, 0.5, 0.5) }

// This goes by the screen, so that it makes no difference what else is there.
fn point_to(tab: BrowserTab, point: (F64, F64)) { tab.point_at(css(".night"), point.0, point.1) }

fn drag_through(tab: BrowserTab, points: [(F64, F64)]) {
  point_to(tab, points[0])
  tab.pointer_down()
  for point in points[1..] { point_to(tab, point) }
  tab.pointer_up()
}

test "a click or a tap on a lamb's face opens its own card, in a row of five or six, or in two" {
  set_time_limit(120s)
  journal = each(oldest_under_the_lamp(5), oldest_under_the_lamp(6), oldest_of_thirty(10, :lamp))

  tab = still_screen(each(1280, 390), journal)
  for birth in journal.deal.begin().births[..journal.moves.size] {
    face = middle(tab, drawn(birth.name, ".head"))
    for is_finger in [false, true] {
      if is_finger {
        tab.finger_down(css(".night"), face.0, face.1)
        tab.finger_up()
      } else {
        drag_through(tab, [face])
      }

      expect tab.texts(css("#card h2")) == [birth.name]
      tab.press("escape")
      test_tabs.wait(1s)
    }
  }
}

test "dragging Ivy by her face carries Ivy" {
  tab = still_screen(each(1280, 390), oldest_under_the_lamp(5))
  drag_through(tab, [middle(tab, drawn("Ivy", ".head")), middle(tab, drawn("Peggy", ".mark"))])
  expect saved_moves(tab)[5..] == [Chore.carry(0, :beside(5))]
}

fn saved_moves(tab: BrowserTab) -> List<Chore> {
  saved = tab.stored(:session, "night") else panic("no night is saved")
  json.decode<Journal>(saved).moves.map(move => move.chore)
}

test "a press that just misses a lamb picks it, and one on bare straw picks nothing" {
  tab = still_screen(1280, oldest_under_the_lamp(1))
  (x, y) = middle(tab, drawn("Ivy", ".mark"))
  for (left, names) in [(60.0, List<Text>()), (23.0, ["Ivy"])] {
    drag_through(tab, [(x - left, y - 20.0)])
    expect tab.texts(css("#card h2")) == names
  }
}

test "a click with no press, as from a screen reader, opens that animal's card" {
  tab = first_night()
  tab.click("Peggy")
  tab.fire_event("Bess", "click")
  expect tab.texts(css("#card h2")) == ["Bess"]
}

// Olive is in the first pen with her three lambs, and Kit stands below her bedding.
fn olive_at_twenty_to_three(width: Int) -> BrowserTab {
  moves: List<Move> = [Move { minute: 0, chore: :pen(4, 0) }]
  still_screen(width, Journal { deal: :single(:quiet, 2), minute: 160, moves })
}

test "bedding that's put back, or slips in a click, rubs no lamb, but on Kit's fleece it does" {
  set_time_limit(120s)
  tab = olive_at_twenty_to_three(each(1280, 390))
  (across, down) = each((0.5, 0.5), (0.2, 0.8))
  held = part_way(tab, drawn("Olive's bedding"), across, down)
  drag_through(tab, [held, middle(tab, drawn("Pen 3")), held])
  drag_through(tab, [held, (held.0, held.1 + 9.0)])
  expect tab.count(css("#shed .straw")) == 0 and tab.texts(drawn("Olive's bedding")) == [""]
  expect tab.count(css(".toast")) == 0
  drag_through(tab, [held, middle(tab, drawn("Kit", ".mark"))])
  expect tab.count(drawn("Kit", ".straw")) == 1 and tab.texts(drawn("Olive's bedding")) == ["15"]
}

test "a bottle that's held by its foot and put back feeds none of ten hungry lambs" {
  set_time_limit(120s)
  huddle = oldest_of_thirty(10, :lamp)
  tab = still_screen(each(1280, 390), Journal { ..huddle, minute: 330 })
  for number in 1..=4 {
    foot = part_way(tab, drawn("Bottle {number}"), 0.5, 0.95)
    drag_through(tab, [foot, middle(tab, drawn("Pen 2")), foot])
    expect tab.count(css(".bottle")) == 4 and saved_moves(tab).size == 10
  }
}

test "in any window, a click on the bedding's rim that slips 9 px further out changes nothing" {
  set_time_limit(120s)
  (width, height) = each((1280, 800), (390, 800), (844, 390))
  tab = olive_at_twenty_to_three(width)
  tab.resize(width, height)
  test_tabs.wait(1s)
  for (right, down) in [(0.0, 1.0), (-0.6, 0.8), (-1.0, 0.0), (0.6, 0.8)] {
    (x, y) = part_way(tab, drawn("Olive's bedding"), 0.5 + right * 0.45, 0.5 + down * 0.45)
    drag_through(tab, [(x, y), (x + right * 9.0, y + down * 9.0)])
    expect saved_moves(tab).size == 1
  }
}

test "bedding, a bottle or a ewe that's dropped where it does nothing says why, and stays put" {
  set_time_limit(120s)
  moves: List<Move> = [Move { minute: 0, chore: :pen(5, 0) }]
  tab = still_screen(1280, Journal { deal: :single(:quiet, 2), minute: 50, moves })
  for (held, over, notice) in [
    (drawn("Peggy's bedding"), drawn("Pen 3"), "Drop the bedding on a lamb to rub it in."),
    (drawn("Bottle 1"), drawn("Pen 3"), "Drop the bottle on a lamb to feed it."),
    (drawn("Peggy", ".mark"), css("#map"), "Lead a ewe into a pen, or out onto the straw."),
  ] {
    expect not tab.is_visible(notice)
    drag_through(tab, [middle(tab, held), middle(tab, drawn("Pen 2")), middle(tab, over)])
    expect tab.is_visible(notice) and saved_moves(tab).size == 1
    expect tab.bounding_box(drawn("Peggy", ".mark")).overlaps(tab.bounding_box(drawn("Pen 1")))
    expect tab.texts(drawn("Peggy's bedding")) == [""]
    expect (tab.count(css("#shed .straw")), tab.count(css(".bottle"))) == (0, 3)
  }
}
