import test_tabs { BrowserTab, css }
import ./floor { Floor, Point }
import ./nights { Night }
import ./pieces { Piece }
import ./playing { card_facts, drawn, first_night, left_alone, pass, pen, pick }
import ./samples { long_drag }
import ./shepherds { run_until }

with test_tabs

test "a ewe's card follows her from the scan to the end of her window" {
  tab = first_night()
  pen(tab, "Isla")
  pen(tab, "Peggy")
  expect tab.is_visible("Due at 12:03 am, with a single lamb.")
  expect card_facts(tab)[1..] == ["fussy", "2 lambs"]

  // She begins with 120 ml and makes 7 a minute. Ivy has been licked, and has had two mouthfuls.
  pass(tab, 10)
  expect tab.is_visible("She has 23 minutes left to learn any lamb that she can lick.")
  expect tab.texts(drawn("Peggy", ".window")) == ["23"]
  expect card_facts(tab)[3..] == ["made 176 ml, gave 24 ml", "Ivy", "Ivy"]
  pass(tab, 23)
  expect tab.is_visible("Her window has shut. She takes only the smells that she learned.")
  expect tab.count(drawn("Peggy", ".window")) == 0
}

test "a lamb is fostered from its card, which goes on naming its birth mother" {
  tab = first_night()
  pen(tab, "Peggy")
  pen(tab, "Isla")
  pass(tab, 60)
  pick(tab, "Jet")
  expect tab.texts(css(".mothers li div")) == ["Peggy room for 1", "Isla 1 too many"]
  expect tab.texts(css(".mothers .verdict")) == ["refuses", "accepts"]
  tab.click("Carry to Peggy")
  pass(tab, 1)
  expect tab.is_visible("Peggy doesn't know this smell, and nudges it away.")
  tab.click("Rub with Peggy's bedding")
  expect tab.texts(css(".mothers .verdict")) == ["for now", "refuses"]
  expect tab.is_visible("Standing beside Peggy.")
  tab.click("Rub with Peggy's bedding")
  expect tab.is_visible("Peggy's bedding needs 15 more minutes.")
  pass(tab, 40)
  expect card_facts(tab)[1].ends_with(", with 40 min of bedding left")
  tab.click("Rub with Peggy's bedding")
  pass(tab, 90)
  expect tab.texts(css(".mothers .verdict"))[..2] == ["accepts", "refuses"]
  expect card_facts(tab)[0] == "to Isla, 12:32 am"
}

test "a card says that a ewe accepts a stranger that she licked, and her milk doesn't undo that" {
  tab = left_alone(:rush, 5, 150)
  pick(tab, "Bean")
  for _ in 150..=152 {
    expect tab.texts(css(".mothers li", showing: "Peggy"))[0].contains("accepts")
    expect not tab.has_text(css("#card"), "nudges it away")
    pass(tab, 1)
  }
}

test "a lamb can be put by a ewe who's due from its card, as it can by dragging" {
  tab = first_night()
  pen(tab, "Dilys")
  pass(tab, 60)
  pick(tab, "Jet")
  tab.click("Carry to Dilys")
  expect tab.is_visible("Standing beside Dilys.")
  expect tab.texts(css(".due li div"))
    == ["Dilys due 1:35 am", "Olive due 2:10 am", "Bess due 2:45 am", "Nell due 3:35 am"]
}

// The label of the button for a chore, on the card of the animal that it's done to.
fn button_for(shed: Shed, chore: Chore) -> Text {
  match chore {
    :carry(_, :lamp) => "Put under the lamp"
    :carry(_, :beside(ewe)) => "Carry to {shed.ewes[ewe].name}"
    :rub(_, ewe) => "Rub with {shed.ewes[ewe].name}'s bedding"
    :bottle(_) => "Give a bottle ({shed.bottles} left)"
    :fill_bottle(_) => "Fill a bottle"
    :pen(ewe, _) if not shed.pens.holds(ewe) => "Put her in a pen"

    // One pen is as good as another, and she can be turned out to change.
    :pen(_, _) | :turn_out(_) => "Turn her out"
  }
}

test "whatever a drag can do, a card has a button for" {
  minute = each(3, 50, 250)
  tab = first_night()
  pen(tab, "Peggy")
  pass(tab, minute)
  var shed = Night.quiet.begin(2)
  _ = shed.attempt(:pen(5, 0))
  run_until(edit shed, minute)

  floor = Floor { ewes: shed.ewes.size, is_tall: false }
  for (name, held) in [
    ("Ivy", Piece.lamb(0)),
    ("Ivy", Piece.bedding(5)),
    ("Ivy", Piece.bottle),
    ("Peggy", Piece.ewe(5)),
    ("Nell", Piece.ewe(3)),
  ] {
    var buttons = Set<Text>()
    for spot in 0..400 {
      at = Point {
        x: F64(spot % 20) * floor.width() / 20.0,
        y: F64(spot / 20) * floor.height() / 20.0,
      }

      :chore(chore) = pieces.drop(shed, floor, held, at, long_drag) else continue
      if chores.snag(shed, chore) is none { buttons.add(button_for(shed, chore)) }
    }

    pick(tab, name)
    for button in buttons { expect tab.is_visible(button) }
  }
}

test "a card counts a lamb's hunger, and a double click spends one bottle" {
  tab = first_night()
  pass(tab, 3)
  pick(tab, "Ivy")
  tab.click("Put under the lamp")
  pass(tab, 30)
  expect card_facts(tab)[2] == "25% full"
  pass(tab, 35)
  expect card_facts(tab)[2] == "0% full, 5 min empty tonight"
  tab.click("Give a bottle (3 left)")
  tab.click("Give a bottle (2 left)")
  expect tab.is_visible("Give a bottle (2 left)") and card_facts(tab)[2].starts_with("100% full")
}

test "a fourth ewe has to wait for a pen" {
  tab = first_night()
  for ewe in ["Peggy", "Isla", "Bess", "Nell"] { pen(tab, ewe) }
  expect tab.is_visible("Peggy is in that pen. Turn her out first.")
  pick(tab, "Isla")
  tab.click("Turn her out")
  pen(tab, "Nell")
  expect tab.is_visible("Turn her out")
}

test "the focus goes to a card and comes back, and a second click puts a card away" {
  tab = first_night()
  tab.press_in("Bess", each("enter", "space"))
  expect tab.is_focused(css("#card"))
  tab.press("escape")
  expect tab.is_focused("Bess") and tab.count(css("#card")) == 0
  tab.click("Bess")
  expect tab.count(css("#card")) == 1
  tab.click("Bess")
  expect tab.count(css("#card")) == 0
}

// The first night at 12:03, when Peggy and Isla are penned and Ivy has had one of the three
// bottles.
fn one_bottle_used() -> BrowserTab {
  tab = first_night()
  pen(tab, "Peggy")
  pen(tab, "Isla")
  pass(tab, 3)
  pick(tab, "Ivy")
  tab.click("Give a bottle (3 left)")
  tab
}

fn peggy_at_twenty_to_one() -> BrowserTab {
  tab = one_bottle_used()
  pass(tab, 37)
  pick(tab, "Peggy")
  tab
}

// The milk on the ewe's card that's open, and the bottles on the shelf.
fn milk_and_bottles(tab: BrowserTab) -> (Text, Int) {
  (card_facts(tab)[3], tab.count(css(".bottle")))
}

fn can_fill(tab: BrowserTab) -> Bool {
  tab.count(css("#card .blocked", text: "Fill a bottle")) == 0
}

fn expect_no_fill(tab: BrowserTab, reason: Str) {
  before = (card_facts(tab), tab.count(css(".bottle")), tab.stored(:session, "night"))
  expect not can_fill(tab) and not tab.is_visible(reason)
  tab.click("Fill a bottle")
  expect tab.is_visible(reason)
  expect (card_facts(tab), tab.count(css(".bottle")), tab.stored(:session, "night")) == before
}

test "filling a bottle takes 240 ml and no time, and leaves her bedding ready" {
  tab = peggy_at_twenty_to_one()
  expect milk_and_bottles(tab) == ("made 360 ml, gave 72 ml", 2) and can_fill(tab)
  tab.click("Fill a bottle")
  expect milk_and_bottles(tab) == ("made 360 ml, gave 312 ml", 3)
  expect tab.texts(css(".clock")) == ["12:40 am"]
  expect tab.texts(drawn("Peggy's bedding")) == [""]
}

test "a ewe goes on making milk after filling a bottle, and a reload brings it all back" {
  tab = peggy_at_twenty_to_one()
  tab.click("Fill a bottle")
  pass(tab, 20)
  expect milk_and_bottles(tab) == ("made 500 ml, gave 372 ml", 3)
  pass(tab, 30)
  expect milk_and_bottles(tab) == ("made 710 ml, gave 480 ml", 3)
  tab.reload()
  pick(tab, "Peggy")
  expect milk_and_bottles(tab) == ("made 710 ml, gave 480 ml", 3)
}

test "no bottle is filled while they're all full" {
  tab = peggy_at_twenty_to_one()
  tab.click("Fill a bottle")
  pass(tab, 80)
  expect_no_fill(tab, "All the bottles are full.")
}

test "a ewe has to be in a pen to fill a bottle, but needn't wait there" {
  tab = peggy_at_twenty_to_one()
  tab.click("Turn her out")
  expect_no_fill(tab, "Pen Peggy to milk her.")
  tab.click("Put her in a pen")
  tab.click("Fill a bottle")
  expect milk_and_bottles(tab) == ("made 360 ml, gave 312 ml", 3)
}

test "a ewe who's due can't fill a bottle, in a pen or out of one" {
  tab = peggy_at_twenty_to_one()
  if each(true, false) { pen(tab, "Olive") } else { pick(tab, "Olive") }
  expect_no_fill(tab, "Olive hasn't lambed yet.")
}

test "a ewe who has less than 240 ml can't fill a bottle" {
  tab = one_bottle_used()
  pick(tab, "Peggy")
  expect_no_fill(tab, "Peggy has only 127 ml of milk, and a bottle takes 240 ml.")
  pass(tab, 37)
  pick(tab, "Isla")
  expect_no_fill(tab, "Isla never has enough milk to fill a bottle.")
}

test "a refilled bottle fills another ewe's lamb, and changes no smell" {
  tab = one_bottle_used()
  pass(tab, 29)
  for (lamb, left) in [("Gus", 2), ("Jet", 1)] {
    pick(tab, lamb)
    tab.click("Give a bottle ({left} left)")
  }

  tab.click("Put under the lamp")
  pass(tab, 8)
  pick(tab, "Peggy")
  tab.click("Fill a bottle")
  pick(tab, "Jet")
  expect tab.is_visible("Give a bottle (1 left)")
  pass(tab, 50)
  smell = (card_facts(tab)[1], tab.attribute(css("#card header .swatch"), "style"))
  tab.click("Give a bottle (1 left)")
  expect (card_facts(tab)[1], tab.attribute(css("#card header .swatch"), "style")) == smell
  expect card_facts(tab)[2] == "100% full" and tab.count(css(".bottle")) == 0
}
