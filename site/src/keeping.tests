import json
import test_tabs { BrowserTab, css, open_tab, wait }
import ./playing { flock_progress, pass, pen, reach_dawn, saved_flock, skip_to, with_flock }
import ./sample_years { fifth_spring, first_summer }
import ./year { Choice }

with test_tabs

fn new_flock() -> BrowserTab {
  tab = open_tab("/")
  tab.click("Your flock")
  tab.click("Pause")
  tab
}

fn second_spring() -> Flock {
  var kept = first_summer()
  sample_years.confirm(edit kept, Choice {})
  kept
}

// Each ewe's place, name, due time and smell.
fn deal_shown(tab: BrowserTab) -> List<Text> {
  tab.texts(css(".ewe-tag")) + List.filled_by(
    8,
    id => tab.attribute(css("#map g:nth-of-type({9 + id}) text"), "x") else panic("no ewe"),
  )
}

test "a reload brings a flock's night back paused, and closing the tab begins the same deal again" {
  tab = new_flock()
  dealt = deal_shown(tab)
  expect tab.texts(css("h1, .clock, .born")) == ["Your flock, year 1", "10:00 pm", "0 of 15 born"]
  pen(tab, saved_flock(tab).founders[0].name)
  pass(tab, 120)
  shown = tab.texts(css("#shed text"))
  tab.reload()
  wait(1m)
  expect tab.texts(css(".clock")) == ["12:00 am"] and tab.texts(css("#shed text")) == shown
  pass(tab, 120)
  expect tab.texts(css(".clock, .born")) == ["2:00 am", "15 of 15 born"]
  tab.close()

  later = open_tab("/")
  expect flock_progress(later) == "Year 1 of 5, spring."
  later.click("Your flock")
  expect later.texts(css(".clock")) == ["10:00 pm"] and deal_shown(later) == dealt
}

test "however the player leaves at dawn, the year counts once, and they come back to its summer" {
  tab = with_flock(second_spring())
  reach_dawn(tab, second_spring().spring(), is_advised: true)
  match each("close", "reload", "leave", "summer") {
    "reload" => tab.reload()
    "leave" => for button in ["Leave the shed", "Leave"] { tab.click(button) }
    "summer" => for button in ["See them in summer", "Back to the title"] { tab.click(button) }
    else => {}
  }

  expect not tab.screen().contains("already settled")
  tab.close()
  later = open_tab("/")
  expect flock_progress(later) == "Year 2 of 5, summer. 30 thrived so far."
  later.click("Your flock")
  expect later.texts(css(".when, h1")) == ["July, year 2", "15 of 15 lambs thrived"]
}

test "between two tabs the first dawn counts, and the other says so" {
  first = with_flock(second_spring())
  second = open_tab("/")
  dealt = second_spring().spring()
  skip_to(second, dealt, 419, is_advised: each(false, true))
  reach_dawn(first, dealt)
  first.click("See them in summer")
  (book, stored) = (first.texts(css("h1, tbody td, .meadow text")), first.stored(:local, "flock"))
  expect saved_flock(first).total() < 30

  second.click("Play")
  wait(1s)
  expect second.texts(css(".dawn p"))
    == ["This year was already settled in another tab, so nothing was changed."]
  expect second.stored(:local, "flock") == stored
  for tab in [first, second] { tab.close() }
  later = open_tab("/")
  later.click("Your flock")
  expect later.texts(css("h1, tbody td, .meadow text")) == book
}

test "of several tabs that reach dawn at the same moment, just one counts" {
  tabs = [with_flock(second_spring()), open_tab("/"), open_tab("/")]
  for tab in tabs { skip_to(tab, second_spring().spring(), 419) }
  for tab in tabs { tab.click("Play") }
  wait(1s)
  expect tabs.count(tab => tab.is_visible("See them in summer")) == 1
  expect saved_flock(tabs[0]).years.size == 2
}

test "a night that was left open while another tab started a new flock counts for nothing" {
  first = new_flock()
  skip_to(first, saved_flock(first).spring(), 419)
  second = open_tab("/")
  for button in ["Start a new flock", "Start again", "Pause"] { second.click(button) }
  first.click("Play")
  wait(1s)
  expect first.has_text(css(".dawn"), "no longer the flock that the browser keeps")
  first.click("Back to the title")
  expect flock_progress(first) == "Year 1 of 5, spring."
}

test "starting a new flock asks first, and doesn't replace one that wasn't asked about" {
  tab = with_flock(first_summer())
  for button in ["Start a new flock", "Not now", "Start a new flock"] { tab.click(button) }
  expect saved_flock(tab) == first_summer()
  tab.store(:local, "flock", json.encode(Flock(2)))
  tab.click("Start again")
  expect saved_flock(tab) == Flock(2) and tab.screen().contains("Another tab has just started")
}

test "an unreadable flock is said to be, and is only replaced when the player agrees" {
  tab = new_flock()
  skip_to(tab, saved_flock(tab).spring(), 419)
  garbled = each("not a flock", json.encode(first_summer()).replace(`"litter":3`, `"litter":4`))
  tab.store(:local, "flock", garbled)
  tab.click("Play")
  wait(1s)
  tab.click("Back to the title")
  expect flock_progress(tab) == "Your saved flock can't be read. Start a new one?"
  tab.click(each("Your flock", "Start a new flock"))
  expect tab.stored(:local, "flock") == garbled
  tab.click("Start again")
  expect tab.texts(css(".born")) == ["0 of 15 born"] and saved_flock(tab).years.is_empty()
}

test "the best finished total outlasts a new flock and a worse one, and no night's best changes" {
  tab = with_flock(fifth_spring())
  tab.store(:local, "records", `{"thriving":{"rush":12}}`)
  nights = tab.texts(css(".menu small"))[..3]
  expect flock_progress(tab) == "Year 5 of 5, spring. 68 thrived so far."
  reach_dawn(tab, fifth_spring().spring(), is_advised: true)
  for button in ["See them in summer", "Back to the title"] { tab.click(button) }
  expect flock_progress(tab) == "Finished: 87 thrived in all. Your best: 87."
  for button in ["Start a new flock", "Start again", "Leave the shed", "Leave"] {
    tab.click(button)
  }

  expect flock_progress(tab) == "Year 1 of 5, spring. Your best: 87."

  // Ten thrive on this night with no help.
  worse = fifth_spring(third_year: 18)
  tab.store(:local, "flock", json.encode(worse))
  reach_dawn(tab, worse.spring())
  tab.reload()
  expect flock_progress(tab) == "Finished: 80 thrived in all. Your best: 87."
  tab.store(:local, "flock", "not a flock")
  expect flock_progress(tab).ends_with("Your best: 87.")
    and tab.texts(css(".menu small"))[..3] == nights
}

test "a flock can be played on with no room to save it, and the player is told" {
  tab = with_flock(second_spring())
  skip_to(tab, second_spring().spring(), 419)
  tab.set_storage_full(true)
  tab.click("Play")
  wait(1s)
  tab.click("See them in summer")
  expect tab.is_visible("July, year 2") and tab.screen().contains("be saved")
}
