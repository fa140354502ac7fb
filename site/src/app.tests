import test_tabs { css, open_blank_tab, open_tab, wait }
import ./playing { flock_progress, in_autumn, pass, reach_dawn, saved_flock }
import ./sample_years { first_summer }

with test_tabs

const window_sizes = [
  (320, 568), (390, 844), (568, 320), (640, 360), (740, 360), (768, 1024), (844, 390), (900, 700),
  (1101, 700), (1920, 1080),
]

test "the clock runs, pauses and hurries, and a lamb is born" {
  tab = open_tab("/")
  tab.click("A quiet start")
  expect tab.texts(css(".clock")) == ["12:00 am"] and tab.count(css(".piece.lamb")) == 0
  wait(7050ms)
  expect tab.texts(css(".clock")) == ["12:10 am"] and tab.count(css(".piece.lamb")) == 1
  tab.click("Pause")
  wait(1m)
  expect tab.texts(css(".clock")) == ["12:10 am"]
  tab.click("Hurry")
  wait(7050ms)
  expect tab.texts(css(".clock")) == ["1:00 am"]
}

test "the night waits while the tab is hidden" {
  tab = open_tab("/")
  tab.click("A quiet start")
  tab.hide()
  wait(1m)
  tab.show()
  expect tab.texts(css(".clock")) == ["12:00 am"]
}

test "every screen fits a small phone" {
  set_time_limit(120s)
  tab = open_tab("/")
  tab.resize(340, 640)
  expect not tab.overflows_horizontally(css("html"))
  tab.click("Full moon")
  tab.click("Hurry")
  wait(5s)
  tab.press_in(css("#lamb-0"), "enter")
  expect not tab.overflows_horizontally(css("html"))
    and not tab.overflows_horizontally(css("aside"))
  wait(1m)
  tab.click("See them in summer")
  expect not tab.overflows_horizontally(css("html"))
}

test "on a phone that's on its side, the map doesn't cover the top bar's buttons" {
  tab = open_tab("/")
  tab.resize(640, 360)
  tab.click("A quiet start")
  for button in ["Hurry", "How to play"] {
    expect not tab.bounding_box(button).overlaps(tab.bounding_box(css("aside")))
  }
}

test "in a window of any shape, the top bar's buttons and the advice are in plain view" {
  set_time_limit(120s)
  tab = open_blank_tab()
  if each("mouse", "touch") == "touch" { tab.add_touch_screen() }
  tab.visit("/")
  tab.click("A quiet start")
  tab.click("Pause")
  pass(tab, 70)

  // This is one of her longest lines.
  expect tab.has_text(css("#advice"), "into a pen to get her bedding")
  for (width, height) in window_sizes {
    tab.resize(width, height)
    for target in ["Leave the shed", "Pause", "Play", "Hurry", "How to play", css("#advice")] {
      box = tab.bounding_box(target)
      expect box.x >= 0.0 and box.x + box.width <= F64(width) and box.y + box.height <= F64(height)
      if width > height { expect not box.overlaps(tab.bounding_box(css("aside"))) }
    }
  }
}

test "clicking about at random during a night breaks nothing" {
  set_time_limit(120s)
  tab = open_tab("/")
  tab.click("The rush")
  wait(90s)
  expect tab.count(css(".piece.lamb")) > 10
  tab.run_random_steps(60)
}

test "clicking about at random in autumn breaks nothing" {
  set_time_limit(120s)
  in_autumn(first_summer()).run_random_steps(60)
}

test "a flock is kept for five years, from the title to its record" {
  set_time_limit(120s)
  tab = open_tab("/")
  tab.click("Your flock")
  var headings = List<Text>()
  for number in 1..=5 {
    expect tab.texts(css("h1, .clock")) == ["Your flock, year {number}", "10:00 pm"]
    reach_dawn(tab, saved_flock(tab).spring(), is_advised: true)
    tab.click("See them in summer")
    headings.append(tab.texts(css("h1")))
    if number == 5 { break }
    tab.click("On to autumn")
    for place in [1, 2] { tab.click(css("#lambs li:nth-child({place}) button")) }
    if number > 1 {
      for place in [1, 2] { tab.click(css("#ewes li:nth-child({place}) button")) }
    }

    tab.click("Confirm")
  }

  tab.click("Back to the title")
  total = headings.sum(heading => heading.cut(' ').0.to_int() else panic("no number"))
  expect flock_progress(tab) == "Finished: {total} thrived in all. Your best: {total}."
  tab.click("The record")
  for at, heading in headings {
    tab.click("Year {at + 1}")
    expect tab.texts(css("dialog h3")) == [heading]
  }
}
