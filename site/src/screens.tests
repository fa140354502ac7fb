import random
import test_tabs { BrowserTab, css, open_tab, wait }
import ./playing { card_facts, drawn, first_night, go_on_to_summer, pass, pen, pick, play_well }

with test_tabs

test "the best result is kept through a worse night and a reload" {
  tab = first_night()
  play_well(tab)
  go_on_to_summer(tab)
  tab.click("Try this flock again")
  expect tab.texts(css(".clock")) == ["12:00 am"] and tab.count(css("#card")) == 0
  go_on_to_summer(tab)
  tab.reload()
  expect tab.texts(css(".menu small")) == [
    "6 ewes, 10 lambs. Your best: 10 thrived.",
    "8 ewes, 15 lambs.",
    "10 ewes, 19 lambs.",
    "Five years with ewes of your own.",
  ]
  expect tab.count(css(".menu .earned")) == 3
}

test "the nights follow one another, and only the first begins with advice" {
  tab = first_night()
  expect tab.is_checked("Advice")
  go_on_to_summer(tab)
  tab.click("Next: The rush")
  expect tab.texts(css(".clock")) == ["11:00 pm"] and not tab.is_checked("Advice")
  go_on_to_summer(tab)
  tab.click("Next: Full moon")
  ewes = tab.texts(css(".ewe-tag"))
  go_on_to_summer(tab)
  expect tab.count(css("tbody tr")) == 19
  tab.click("Try this flock again")
  expect tab.texts(css(".ewe-tag")) == ewes
  go_on_to_summer(tab)
  tab.click("Play a new flock")
  expect tab.texts(css(".ewe-tag")) != ewes
}

test "the night stands still while the player decides whether to leave" {
  tab = first_night()
  pass(tab, 10)
  pick(tab, "Ivy")
  tab.click("Play")
  tab.click("Leave the shed")
  wait(1m)
  tab.click("Stay")
  expect tab.texts(css(".clock")) == ["12:10 am"]
  wait(750ms)
  expect tab.texts(css(".clock")) == ["12:11 am"]
  tab.click("Leave the shed")
  tab.click("Leave")
  tab.click("Full moon")
  expect tab.texts(css(".born")) == ["0 of 19 born"] and tab.count(css("#card")) == 0
}

test "neither the night behind the title nor unreadable records count as a result" {
  tab = open_tab("/")
  tab.store(:local, "records", "not records")
  wait(5m)
  tab.reload()
  expect tab.texts(css(".menu small"))[..2]
    == ["6 ewes, 10 lambs. Start here.", "8 ewes, 15 lambs."]
}

test "a result is kept even if the player leaves at dawn without seeing the summer" {
  tab = first_night()
  play_well(tab)
  tab.click("Hurry")
  wait(1m)
  tab.click("Leave the shed")
  tab.click("Leave")
  expect tab.texts(css(".menu small"))[0] == "6 ewes, 10 lambs. Your best: 10 thrived."
}

test "a night that's under way comes back after a reload, paused" {
  tab = first_night()
  pen(tab, "Peggy")
  pen(tab, "Isla")
  pass(tab, 50)
  pick(tab, "Jet")
  tab.click("Carry to Peggy")
  tab.click("Rub with Peggy's bedding")
  pass(tab, 10)
  tab.click("Give a bottle (3 left)")
  (shown, card) = (tab.texts(css("#shed text")), card_facts(tab))
  tab.reload()
  wait(1m)
  expect tab.texts(css(".clock")) == ["1:00 am"] and tab.texts(css("#shed text")) == shown
  pick(tab, "Jet")
  expect card_facts(tab) == card
}

// These texts are written by hand, as older versions of the page saved them. The first is from
// before there were flocks to keep, and the second from before bottles could be filled.
test "a night that an older version saved opens on the page, and is saved again as it goes on" {
  moves =
    `"minute":40,"moves":[{"minute":0,"chore":{"pen":[5,0]}},{"minute":3,"chore":{"bottle":0}}]}`
  deal = each(`{"night":"quiet","seed":2,`, `{"stet_version":2,"deal":{"single":["quiet",2]},`)
  tab = open_tab("/")
  tab.store(:session, "night", deal + moves)
  tab.reload()
  wait(1m)
  expect tab.texts(css("h1, .clock, .born")) == ["A quiet start", "12:40 am", "3 of 10 born"]
  expect tab.is_checked("Advice")
  pass(tab, 5)
  tab.reload()
  expect tab.texts(css(".clock")) == ["12:45 am"]
  expect tab.texts(drawn("Peggy's bedding")) == [""] and tab.count(css(".bottle")) == 2
}

test "however the player leaves at dawn, the result is kept" {
  tab = first_night()
  tab.click("Hurry")
  wait(1m)
  match each("close", "reload", "leave", "summer") {
    "reload" => tab.reload()
    "leave" => for button in ["Leave the shed", "Leave"] { tab.click(button) }
    "summer" => tab.click("See them in summer")
    else => {}
  }

  tab.close()
  expect open_tab("/").texts(css(".menu small"))[0] == "6 ewes, 10 lambs. Your best: 6 thrived."
}

// Opens some animal's card, and presses some button on it.
fn do_any_chore(tab: BrowserTab, edit dice: random.Rng) {
  kind = if dice.chance(0.4) { "ewe" } else { "lamb" }
  tab.press_in(css("#{kind}-{dice.below(tab.count(css(".piece.{kind}")))}"), "enter")
  buttons = if kind == "lamb" and dice.chance(0.7) {
    ".mothers li:nth-child({1 + dice.below(tab.count(css(".mothers li")))}) button"
  } else {
    "#card .row button"
  }

  tab.click(css(buttons + if dice.chance(0.5) { ":first-of-type" } else { ":last-of-type" }))
}

// Plays the first night by these dice, and returns all that was to be seen along the way.
fn play_at_random(seed: Int, reloads: Bool) -> List<List<Text>> {
  tab = first_night()
  var dice = random.new(seed), seen = List<List<Text>>()
  for _ in 0..12 {
    pass(tab, 3 + dice.below(20))
    for _ in 0..dice.below(4) { do_any_chore(tab, edit dice) }
    if reloads { tab.reload() } else { tab.press("escape") }
    seen.push(tab.texts(css(".clock, #shed text, .diary li, #advice")))
  }

  go_on_to_summer(tab)
  seen.push(tab.texts(css("tbody tr")))
  tab.close()
  seen
}

test "a night goes just the same however often the page is reloaded" {
  set_time_limit(120s)
  seed = each(0..4)
  expect play_at_random(seed, true) == play_at_random(seed, false)
}

test "a night that was left, or that can't be read, doesn't come back" {
  tab = first_night()
  pass(tab, 10)
  match each("left", "garbled", "impossible") {
    "left" => for button in ["Leave the shed", "Leave"] { tab.click(button) }
    "garbled" => tab.store(:session, "night", "not a night")
    else => tab.store(
      :session,
      "night",
      `{"night":"quiet","seed":2,"minute":9,"moves":[{"minute":5,"chore":{"bottle":40}}]}`,
    )
  }

  tab.reload()
  tab.click("The rush")
  expect tab.texts(css(".born")) == ["0 of 15 born"]
}

test "closing the tab ends a night" {
  tab = first_night()
  pass(tab, 10)
  tab.close()
  expect open_tab("/").texts(css("h1")) == ["Whose Lamb Is This"]
}

test "two tabs each keep their own night" {
  first = first_night()
  pass(first, 10)
  second = open_tab("/")
  second.click("Full moon")
  second.click("Pause")
  for tab in [first, second] { tab.reload() }
  expect first.texts(css(".clock, .born")) == ["12:10 am", "1 of 10 born"]
  expect second.texts(css(".clock, .born")) == ["10:00 pm", "0 of 19 born"]
}

test "a night can be played to the end with no room to save it" {
  tab = first_night()
  tab.set_storage_full(true)
  go_on_to_summer(tab)
  expect tab.texts(css("h1")) == ["6 of 10 lambs thrived"]
}

test "a saved best that no night could give doesn't stop that night being played" {
  tab = open_tab("/")
  tab.store(:local, "records", `{"thriving":{"quiet":9000000000000000000,"rush":15}}`)
  tab.reload()
  expect tab.texts(css(".menu small"))[..2]
    == ["6 ewes, 10 lambs. Start here.", "8 ewes, 15 lambs. Your best: 15 thrived."]
  tab.click("A quiet start")
  go_on_to_summer(tab)
  tab.click("Choose a night")
  expect tab.texts(css(".menu small"))[0] == "6 ewes, 10 lambs. Your best: 6 thrived."
}

test "with no room to save, the player is told once and not every minute" {
  tab = open_tab("/")
  tab.set_storage_full(true)
  tab.click("A quiet start")
  expect tab.screen().contains("be saved")
  tab.click("Dismiss")
  wait(30s)
  expect not tab.screen().contains("be saved")
}
