// Helpers for page tests. They play the first night, which is always the same. Peggy has Ivy at
// 12:03 and milk for two. Isla has Gus and Jet at 12:30 and 12:32, and milk for one.
import test_tabs { BrowserTab, css, open_tab, wait }

// The first night at midnight, paused.
pub fn first_night() -> BrowserTab {
  tab = open_tab("/")
  tab.click("Pause")
  tab
}

pub fn pass(tab: BrowserTab, minutes: Int) {
  tab.click("Hurry")
  wait(140ms * minutes + 20ms)
  if not tab.is_disabled("Pause") { tab.click("Pause") }
}

// Something in the picture of the shed, or a part of it.
pub fn drawn(label: Str, part: Str = "") -> Text {
  css(`#shed [aria-label="` + label + `"] ` + part)
}

pub fn tag(tab: BrowserTab, ewe: Str) -> Text { tab.texts(drawn(ewe, ".ewe-tag")).join("") }

// Opens an animal's card, as someone at a keyboard would.
pub fn pick(tab: BrowserTab, name: Str) { tab.press_in(drawn(name), "enter") }

pub fn pen(tab: BrowserTab, ewe: Str) {
  pick(tab, ewe)
  tab.click("Put her in a pen")
}

pub fn record(tab: BrowserTab) -> List<Text> { tab.texts(css("#card dd")) }
