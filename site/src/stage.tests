import test_tabs { BrowserTab, css }
import ./playing { card_facts, drawn, first_night, pass, pen, pick }

with test_tabs

fn color(tab: BrowserTab, name: Str) -> Text? { tab.attribute(drawn(name, "> g[style]"), "style") }

test "a rubbed lamb takes the ewe's color, and keeps its birth mother's face" {
  tab = first_night()
  pen(tab, "Peggy")
  pen(tab, "Isla")
  pass(tab, 50)
  expect tab.count(drawn("Peggy", ".spare")) == 1 and tab.count(drawn("Isla", ".short")) == 1
  expect color(tab, "Jet") != color(tab, "Peggy")
  pick(tab, "Jet")
  tab.click("Carry to Peggy")
  tab.click("Rub with Peggy's bedding")
  expect color(tab, "Jet") == color(tab, "Peggy")
  expect tab.count(drawn("Jet", ".straw")) == 1 and tab.count(css("#shed .short")) == 0
  for (name, face) in [("Isla", "black"), ("Jet", "black"), ("Peggy", "speckled")] {
    expect tab.count(drawn(name, ".face-{face}")) == 1
  }

  // Both ewes' cards still say who they bore and licked.
  pick(tab, "Peggy")
  expect card_facts(tab)[4..] == ["Ivy", "Ivy"]
  pick(tab, "Isla")
  expect card_facts(tab)[4..] == ["Gus, Jet", "Gus, Jet"]
}

test "an hourglass shows only on a lamb whose turn to be licked will come" {
  tab = first_night()
  pen(tab, "Peggy")
  pen(tab, "Isla")
  pass(tab, 33)
  expect tab.count(drawn("Jet", ".bubble.waiting")) == 1
  pass(tab, 12)
  pick(tab, "Jet")
  tab.click("Rub with Peggy's bedding")
  pass(tab, 1)
  expect tab.count(drawn("Jet", ".bubble.waiting")) == 0
}
