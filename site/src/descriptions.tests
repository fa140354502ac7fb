import ./samples { dot, fig, maud, nell, pip, run_until, two_penned_ewes }

test "a lamb that its mother has licked already isn't said to be waiting for that" {
  var shed = two_penned_ewes()
  run_until(edit shed, 70)
  _ = shed.attempt(:rub(fig, maud))
  shed.tick()
  expect lamb_doing(shed, fig) == "Nell doesn't know this smell, and has no lick left for it."
}

test "nor is one whose turn would come after her window has shut" {
  for (arrival, doing) in [
    (77, "Waiting for Nell to lick it."),
    (78, "Nell doesn't know this smell, and has no lick left for it."),
  ] {
    var shed = two_penned_ewes()
    run_until(edit shed, arrival)
    for lamb in [pip, dot] { _ = shed.attempt(:carry(lamb, :beside(nell))) }
    shed.tick()
    expect lamb_doing(shed, pip) == doing
  }
}

test "a ewe is said to have too little milk only while she has too many lambs" {
  var shed = two_penned_ewes()
  run_until(edit shed, 50)
  expect lamb_doing(shed, pip) == "Maud lets it suck, but has too little milk."
  _ = shed.attempt(:carry(dot, :lamp))
  shed.tick()
  expect words.milk_status(shed, maud) == "just enough"
  expect lamb_doing(shed, pip) == "Maud has run low on milk, but makes enough to catch up."
}
