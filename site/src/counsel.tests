import test_tabs { css }
import ./playing { first_night, left_alone, pass, pen }

with test_tabs

test "the diary has the newest first" {
  tab = first_night()
  expect tab.is_visible("All quiet so far.")
  pen(tab, "Peggy")
  pen(tab, "Isla")
  tab.press("escape")
  pass(tab, 36)
  expect tab.texts(css(".born")) == ["3 of 10 born"]
  expect tab.texts(css(".diary li")) == [
    "12:35 am Isla learns Gus's smell.",
    "12:32 am Jet is born to Isla.",
    "12:30 am Gus is born to Isla.",
    "12:08 am Peggy learns Ivy's smell.",
    "12:03 am Ivy is born to Peggy.",
  ]
}

test "advice comes with an arrow, and both can be switched off" {
  tab = first_night()
  pen(tab, "Isla")
  pen(tab, "Peggy")
  pass(tab, 50)
  expect tab.texts(css("#advice"))
    == ["Drag Peggy's bedding onto Jet, so that Jet smells like one of hers."]
  expect tab.count(css(".arrow")) == 1
  tab.click("Advice")
  expect tab.count(css(".arrow")) == 0 and tab.has_text(css("#advice"), "dozing")
}

test "when it's too late to help, she says so, and points at nothing" {
  tab = left_alone(:quiet, 2, each(245, 290))
  expect tab.texts(css("#advice"))
    == ["Some lambs still need help, but it looks too late to give any. Leave them be for now."]
  expect tab.count(css(".arrow")) == 0
}
