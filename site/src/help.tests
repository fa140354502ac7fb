import test_tabs { css, open_tab, wait }
import ./playing { first_night }

with test_tabs

test "the night waits while the help is open, and then goes on" {
  tab = first_night()
  tab.press("p")
  tab.press("?")
  wait(1m)
  tab.click("Got it")
  expect tab.texts(css(".clock")) == ["12:00 am"]
  wait(750ms)
  expect tab.texts(css(".clock")) == ["12:01 am"]
}

test "each key does what the help says, and undoes it when it's pressed again" {
  tab = first_night()
  for (key, pace) in [("p", "Play"), ("h", "Hurry"), ("h", "Play"), ("p", "Pause")] {
    tab.press(key)
    expect tab.attribute(pace, "aria-pressed") == "true"
  }

  tab.press("a")
  expect not tab.is_checked("Advice")
  tab.press("a")
  expect tab.is_checked("Advice")
}

test "the help can be read before playing" {
  tab = open_tab("/")
  tab.click("How to play")
  expect tab.has_text(css("dialog"), "For 30 minutes after giving birth")
  expect tab.has_text(css("dialog"), "The oldest lamb sucks first, so give a bottle")
  expect tab.has_text(css("dialog"), "press “Fill a bottle” on her card. It takes 240 ml from her")
  expect tab.has_text(css("dialog"), "Keep the same ewes for five years")
  expect tab.has_text(css("dialog"), "Keep up to two lambs that thrived")
  tab.press("escape")
  expect tab.count(css("dialog")) == 0
}
