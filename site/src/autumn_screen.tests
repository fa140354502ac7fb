import test_tabs { BrowserTab, css, open_tab, wait }
import ./playing { card_facts, drawn, flock_progress, in_autumn, pick, saved_flock }
import ./sample_years { confirm, first_summer, nell, settle, wren }

with test_tabs

fn tally(tab: BrowserTab) -> List<Text> { tab.texts(css("footer p")) }

// Its second autumn, with ten ewes.
fn ten_ewes(thriving: Int) -> Flock {
  var flock = first_summer()
  confirm(edit flock, Choice { kept: [wren, 2] })
  settle(edit flock, thriving)
  flock
}

test "Wren is kept and Nell is sold, and next spring Wren's card names both her mothers" {
  tab = in_autumn(first_summer())
  expect tally(tab) == ["Next spring: 15 lambs, milk for 15", "8 ewes, with 0 kept and 0 sold."]
  tab.click("Keep Wren")
  expect tally(tab)[0] == "Next spring: 18 lambs, milk for 18"
  tab.click("Sell Nell")
  expect tally(tab) == ["Next spring: 15 lambs, milk for 16", "8 ewes, with 1 kept and 1 sold."]
  expect saved_flock(tab) == first_summer()

  for button in ["Confirm", "Pause"] { tab.click(button) }
  expect tab.texts(css("h1, .born")) == ["Your flock, year 2", "0 of 15 born"]
  expect tab.count(drawn("Wren", ".face-black")) == 1 and tab.count(drawn("Nell")) == 0
  pick(tab, "Wren")
  expect card_facts(tab)[1..] == ["easy-going", "3 lambs", "Nell", "Maud"]
  expect tab.texts(css("#card dt"))[3..] == ["Born to", "Raised by"]
  expect tab.has_text(css("#card"), "with triplets")
  pick(tab, "Maud")
  expect card_facts(tab)[1..] == ["easy-going", "2 lambs"]
}

test "each ewe and lamb is pictured with her litter, temper and milk, and why that changes" {
  tab = in_autumn(first_summer())
  shown = [("ewes", 1), ("ewes", 2), ("ewes", 4), ("lambs", 2)].map(((list, place)) => {
    tab.texts(css("#{list} li:nth-child({place}) :is(h3, p, small)")).join(" | ")
  })

  expect shown == [
    "Maud | Bears a single lamb, easy-going | Milk for 2 next spring | "
      + "Down from 3: she raised 3, and that wears any ewe down.",
    "Nell | Bears triplets, fussy | Milk for 2 next spring | No change: she raised 2.",
    "Bess | Bears twins, steady | Milk for 1 next spring | Up from 0: she was dry, and had a rest.",
    "Wren | Bears triplets, easy-going | Milk for 3 next spring | Born to Nell, raised by Maud.",
  ]

  expect tab.count(css("#ewes .sheep.ewe")) == 8 and tab.count(css("#lambs .sheep.lamb")) == 15
  expect tab.count(css("#lambs li:nth-child(2) .face-black")) == 1
}

test "a third lamb can't be kept until one is let go" {
  tab = in_autumn(first_summer())
  for lamb in ["Wren", "Lamb0", "Lamb2"] { tab.click("Keep {lamb}") }
  expect tab.is_visible("You can keep only two lambs. Let one go to keep another.")
  expect tab.texts(css(".chosen h3")) == ["Lamb0", "Wren"]
  for lamb in ["Wren", "Lamb2"] { tab.click("Keep {lamb}") }
  expect tab.texts(css(".chosen h3")) == ["Lamb0", "Lamb2"]
}

test "a flock of five can't be confirmed, and the screen says why" {
  tab = in_autumn(first_summer())
  for button in ["Sell Maud", "Sell Nell", "Sell Bess", "Confirm"] { tab.click(button) }
  expect tally(tab)[1]
    == "A flock needs at least 6 ewes, and that leaves 5. Sell fewer, or keep a lamb."
  expect saved_flock(tab) == first_summer()
  for button in ["Keep Wren", "Confirm"] { tab.click(button) }
  expect tab.count(css(".piece.ewe")) == 6
}

test "a flock of eleven can't be confirmed, and a lamb that didn't thrive isn't offered" {
  tab = in_autumn(ten_ewes(19))
  expect tab.count(css("#lambs li")) == 19
  expect tab.texts(css("#poorly"))
    == ["A thin, set back or bottle-fed lamb can't be kept: Y2-19, Y2-20."]
  for button in ["Keep Y2-0", "Confirm"] { tab.click(button) }
  expect tally(tab)[1]
    == "The shed holds 10 ewes, and that makes 11. Sell a ewe, or keep fewer lambs."
  expect saved_flock(tab) == ten_ewes(19)
}

test "if no lamb thrived, autumn can be confirmed with nobody kept or sold" {
  tab = in_autumn(ten_ewes(0))
  expect tab.is_visible("None thrived this year.") and tab.count(css("#lambs li")) == 0
  tab.click("Confirm")
  expect tab.texts(css("h1")) == ["Your flock, year 3"]
}

test "choices that weren't confirmed are forgotten, and the player comes back to the summer" {
  tab = in_autumn(first_summer())
  tab.click("Keep Wren")
  if each(false, true) { tab.reload() } else { tab.click("Back to the title") }
  tab.click("Your flock")
  expect tab.texts(css("header button")) == ["On to autumn", "Back to the title"]
  tab.click("On to autumn")
  expect tab.count(css(".chosen")) == 0
}

test "between two tabs the first confirmation counts, and the other says so" {
  (first, second) = (in_autumn(first_summer()), in_autumn(first_summer()))
  for button in ["Sell Nell", "Confirm"] { first.click(button) }
  for button in ["Keep Wren", "Confirm"] { second.click(button) }
  expect tally(second)[1]
    == "This autumn was already confirmed in another tab, so nothing was changed."
  expect saved_flock(second).choices == [Choice { sold: [nell] }]
  second.click("Leave")
  expect flock_progress(second) == "Year 2 of 5, spring. 15 thrived so far."
}

test "an autumn that was left open counts for nothing in a new flock" {
  first = in_autumn(first_summer())
  second = open_tab("/")
  for button in ["Start a new flock", "Start again"] { second.click(button) }
  first.click("Confirm")
  expect tally(first)[1].starts_with("This is no longer the flock")
  expect saved_flock(first).choices.is_empty()
}

test "on a phone, a tap on a picture chooses it, and the tally stays in sight" {
  tab = in_autumn(first_summer())
  (width, height) = each((320, 568), (390, 800), (568, 320))
  tab.resize(width, height)
  for target in ["Sell Nell", css("#lambs li:nth-child(2)")] {
    // Scrolling takes a person time. Without it, the second tap is taken for a double press.
    wait(1s)
    tab.tap(target)
    box = tab.bounding_box(css("footer"))
    expect box.y >= 0.0 and box.y + box.height <= F64(height) + 1.0
  }

  expect tally(tab)[0] == "Next spring: 15 lambs, milk for 16"
  expect not tab.overflows_horizontally(css("html"))
}

test "autumn can be done by keyboard, and the tally never covers the button that has the focus" {
  tab = in_autumn(first_summer())
  tab.resize(390, 800)
  while not tab.is_focused("Confirm") {
    tab.press("tab")
    if tab.is_focused("Sell Nell") { tab.press("space") }
    if tab.is_focused("Keep Wren") { tab.press("enter") }
    if tab.count(css("li :focus")) == 1 {
      expect not tab.bounding_box(css("li :focus")).overlaps(tab.bounding_box(css("footer")))
    }
  }

  tab.press("enter")
  expect saved_flock(tab).choices == [Choice { kept: [wren], sold: [nell] }]
}
