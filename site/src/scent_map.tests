import test_tabs { BrowserTab, css }
import ./playing { first_night, pass, pen, pick }

with test_tabs

fn number(tab: BrowserTab, selector: Str, attribute: Str) -> Int {
  tab.attribute(css(selector), attribute)?.to_int() else panic("no {attribute} on {selector}")
}

// Measures the drawing, as a player would by eye.
fn looks_accepted(tab: BrowserTab, lamb: Str, ewe: Str) -> Bool {
  (dot, circles) = (".dot[data-name={lamb}]", ".range[data-name={ewe}] circle")
  for i in 1..=tab.count(css(circles)) {
    circle = "{circles}:nth-child({i})"
    across = number(tab, dot, "cx") - number(tab, circle, "cx")
    down = number(tab, dot, "cy") - number(tab, circle, "cy")
    if across * across + down * down <= number(tab, circle, "r").pow(2) { return true }
  }

  false
}

test "a ewe gets a circle for the birth, and one for each lamb that she licks" {
  tab = first_night()
  expect tab.count(css(".range circle")) == 0
  pass(tab, 3)
  expect tab.count(css(".range[data-name=Peggy] circle")) == 1
  expect not looks_accepted(tab, "Ivy", "Peggy")
  pass(tab, 5)
  expect tab.count(css(".range[data-name=Peggy] circle")) == 2
  expect looks_accepted(tab, "Ivy", "Peggy")
}

test "a rubbed lamb's dot is inside her circles for just as long as she accepts it" {
  tab = first_night()
  pen(tab, "Peggy")
  pen(tab, "Isla")
  pass(tab, 50)
  pick(tab, "Jet")
  tab.click("Rub with Peggy's bedding")
  expect number(tab, ".own", "cx") != number(tab, ".now", "cx")

  var seen = Set<Bool>()
  for _ in 0..20 {
    is_accepted = tab.texts(css(".mothers .verdict"))[0] != "refuses"
    expect looks_accepted(tab, "Jet", "Peggy") == is_accepted
    seen.add(is_accepted)
    pass(tab, 4)
  }

  expect seen.size == 2 and tab.count(css(".own")) == 0
}
