import test_tabs { css, open_tab }
import ./journal { Journal }
import ./nights { Night }
import ./playing { bring_back, first_night, left_alone, pass, pen }
import ./shepherds { follow_every_move, make_every_advised_move }

with test_tabs

test "the diary has the newest first" {
  tab = first_night()
  expect tab.is_visible("All quiet so far.")
  pen(tab, "Peggy")
  pen(tab, "Isla")
  tab.press("escape")
  pass(tab, 36)
  expect tab.texts(css(".born")) == ["3 of 10 born"]
  expect tab.texts(css(".diary li")) == [
    "12:35 am Isla learns Gus's smell.",
    "12:32 am Jet is born to Isla.",
    "12:30 am Gus is born to Isla.",
    "12:08 am Peggy learns Ivy's smell.",
    "12:03 am Ivy is born to Peggy.",
  ]
}

test "advice comes with an arrow, and both can be switched off" {
  tab = first_night()
  pen(tab, "Isla")
  pen(tab, "Peggy")
  pass(tab, 50)
  expect tab.texts(css("#advice"))
    == ["Drag Peggy's bedding onto Jet, so that Jet smells like one of hers."]
  expect tab.count(css(".arrow")) == 1
  tab.click("Advice")
  expect tab.count(css(".arrow")) == 0 and tab.has_text(css("#advice"), "dozing")
}

test "when it's too late to help, the old shepherd says so, and points at nothing" {
  tab = left_alone(:quiet, 2, each(245, 290))
  expect tab.texts(css("#advice"))
    == ["Some lambs still need help, but it looks too late to give any. Leave them be for now."]
  expect tab.count(css(".arrow")) == 0
}

// What the page says at this minute of the first night, once every advised move so far is made.
fn said_at(minute: Int) -> List<Text> {
  var shed = Night.quiet.begin(2)
  var moves = follow_every_move(edit shed, until: minute)
  if not shed.is_dawn() { moves.append(make_every_advised_move(edit shed)) }
  tab = open_tab("/")
  bring_back(tab, Journal { deal: :single(:quiet, 2), minute, moves })
  tab.texts(css(".clock, #advice"))
}

test "between the first night's moves, the old shepherd says what she's waiting for" {
  (minute, time, line) = each(
    (0, "12:00 am", "Any minute now. A ewe learns her lambs just after the birth."),
    (3, "12:03 am", "Nothing to do just now. Click on a ewe or a lamb to get to know them."),
    (
      32,
      "12:32 am",
      "Peggy's bedding is still taking on her smell. When it's ready, it's for Jet.",
    ),
    (45, "12:45 am", "Now let the milk do its work. If the bedding fades too soon, rub again."),
    (300, "5:00 am", "That's the night done."),
  )

  expect said_at(minute) == [time, line]
}
