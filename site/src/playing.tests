// Helpers for page tests. They play the first night, which is always the same. Peggy has Ivy at
// 12:03 and milk for two. Isla has Gus and Jet at 12:30 and 12:32, and milk for one.
import json
import test_tabs { BrowserTab, css, open_tab, wait }
import ./journal { Journal }
import ./nights { Night }
import ./own_flock { Flock }
import ./sample_journals { flock_night }
import ./spring { Spring }

// The first night at midnight, paused.
pub fn first_night() -> BrowserTab {
  tab = open_tab("/")
  tab.click("A quiet start")
  tab.click("Pause")
  tab
}

// Brings back a night that has gone this way, paused.
pub fn bring_back(tab: BrowserTab, journal: Journal) {
  tab.store(:session, "night", json.encode(journal))
  tab.reload()
}

// A single night that's been left alone until this minute, paused.
pub fn left_alone(night: Night, seed: Int, minute: Int) -> BrowserTab {
  tab = open_tab("/")
  bring_back(tab, Journal { deal: :single(night, seed), minute, moves: [] })
  tab
}

// This night, paused, on a wide screen or a phone on which nothing sways or walks.
pub fn still_screen(width: Int, journal: Journal) -> BrowserTab {
  tab = open_tab("/")
  tab.set_reduced_motion(true)
  tab.resize(width, 800)
  bring_back(tab, journal)
  tab
}

pub fn pass(tab: BrowserTab, minutes: Int) {
  tab.click("Hurry")
  wait(140ms * minutes + 20ms)
  if not tab.is_disabled("Pause") { tab.click("Pause") }
}

// Something in the picture of the shed, or a part of it.
pub fn drawn(label: Str, part: Str = "") -> Text {
  css(`#shed [aria-label="` + label + `"] ` + part)
}

pub fn tag(tab: BrowserTab, ewe: Str) -> Text { tab.texts(drawn(ewe, ".ewe-tag")).join("") }

// Opens an animal's card, as someone at a keyboard would.
pub fn pick(tab: BrowserTab, name: Str) { tab.press_in(drawn(name), "enter") }

pub fn pen(tab: BrowserTab, ewe: Str) {
  pick(tab, ewe)
  tab.click("Put her in a pen")
}

// What the open card says beside each of its labels.
pub fn card_facts(tab: BrowserTab) -> List<Text> { tab.texts(css("#card dd")) }

pub fn go_on_to_summer(tab: BrowserTab) {
  tab.click("Hurry")
  wait(1m)
  tab.click("See them in summer")
}

// Fosters Jet onto Peggy with bedding, and has Bess lick the last of Olive's triplets.
pub fn play_well(tab: BrowserTab) {
  pen(tab, "Peggy")
  pen(tab, "Isla")
  pen(tab, "Dilys")
  pass(tab, 50)
  pick(tab, "Jet")
  tab.click("Carry to Peggy")
  for minutes in [65, 11] {
    tab.click("Rub with Peggy's bedding")
    pass(tab, minutes)
  }

  swap(tab, "Isla", "Olive")
  pass(tab, 38)
  swap(tab, "Dilys", "Bess")
  pass(tab, 2)
  pick(tab, "Oat")
  tab.click("Carry to Bess")
  pass(tab, 40)
  swap(tab, "Olive", "Nell")
}

fn swap(tab: BrowserTab, leaving: Str, coming: Str) {
  pick(tab, leaving)
  tab.click("Turn her out")
  pen(tab, coming)
}

// The title screen of a browser that keeps this flock.
pub fn with_flock(flock: Flock) -> BrowserTab {
  tab = open_tab("/")
  tab.store(:local, "flock", json.encode(flock))
  tab
}

pub fn in_autumn(flock: Flock) -> BrowserTab {
  tab = with_flock(flock)
  for button in ["Your flock", "On to autumn"] { tab.click(button) }
  tab
}

pub fn saved_flock(tab: BrowserTab) -> Flock {
  json.decode<Flock>(tab.stored(:local, "flock") else panic("no flock is saved"))
}

pub fn flock_progress(tab: BrowserTab) -> Text { tab.texts(css("#flock-progress")).join("") }

pub fn skip_to(tab: BrowserTab, dealt: Spring, minute: Int, is_advised: Bool = false) {
  bring_back(tab, flock_night(dealt, minute, is_advised: is_advised))
}

// Plays the last minute of a flock's night in this tab.
pub fn reach_dawn(tab: BrowserTab, dealt: Spring, is_advised: Bool = false) {
  skip_to(tab, dealt, 419, is_advised: is_advised)
  tab.click("Play")
  wait(1s)
}
