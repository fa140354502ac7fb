import random
import ./nights { Night }
import ./reception
import ./samples { dot, far_lamb_licked, fig, maud, nell, pip, two_penned_ewes }
import ./shepherds { blunder, blunder_or_follow_one_move, run_until }

test "a lamb that its mother has licked already isn't said to be waiting for that" {
  var shed = two_penned_ewes()
  run_until(edit shed, 70)
  _ = shed.attempt(:rub(fig, maud))
  shed.tick()
  expect lamb_doing(shed, fig) == "Nell doesn't know this smell, and has no lick left for it."
}

test "a lamb whose turn would come after the window has shut isn't said to be waiting for a lick" {
  for (arrival, doing) in [
    (77, "Waiting for Nell to lick it."),
    (78, "Nell doesn't know this smell, and has no lick left for it."),
  ] {
    var shed = two_penned_ewes()
    run_until(edit shed, arrival)
    for lamb in [pip, dot] { _ = shed.attempt(:carry(lamb, :beside(nell))) }
    shed.tick()
    expect lamb_doing(shed, pip) == doing
  }
}

test "a ewe is said to have too little milk only while she has too many lambs" {
  var shed = two_penned_ewes()
  run_until(edit shed, 50)
  expect lamb_doing(shed, pip) == "Maud lets it suck, but has too little milk."
  _ = shed.attempt(:carry(dot, :lamp))
  shed.tick()
  expect words.milk_status(shed, maud) == "just enough"
  expect lamb_doing(shed, pip) == "Maud has run low on milk, but makes enough to catch up."
}

test "a lamb is said to be taking on her smell until that's held, and not after" {
  var shed = far_lamb_licked(), said = Set<Text>()
  while not shed.is_dawn() {
    coat = shed.lambs[dot].coat
    shed.tick()
    if shed.lambs[dot].activity != :sucking { continue }
    doing = lamb_doing(shed, dot)
    expect doing.contains("taking on her smell") == (shed.lambs[dot].coat != coat)
    said.add(doing)
  }

  expect said.keys() == ["Nursing from Nell, and taking on her smell.", "Nursing from Nell."]
}

test "of any crowd in a ewe's window, she licks just those that she's said to" (
  night: Night,
  seed: u32,
) {
  var shed = night.begin(seed), dice = random.new(seed)
  birth = shed.births[dice.below(shed.births.size)]
  (ewe, crowded_at) = (birth.mother, birth.minute + dice.below(each(2, 30)))
  blunder(edit shed, edit dice, until: crowded_at)
  if shed.pens.occupant(0) is some(other) { _ = shed.attempt(:turn_out(other)) }
  _ = shed.attempt(:pen(ewe, 0))
  for _ in 0..dice.below(6) {
    _ = shed.attempt(:carry(dice.below(shed.lambs.size), :beside(ewe)))
  }

  shed.tick()

  var later = copy shed
  run_until(edit later, shed.minute + 30)
  for lamb in shed.lambs_beside(ewe) {
    if shed.ewes[ewe].accepts(shed.lambs[lamb]) { continue }
    gets_licked = later.ewes[ewe].licked.has(lamb) and not shed.ewes[ewe].licked.has(lamb)
    expect (reception.of(shed, ewe, lamb) == :can_learn) == gets_licked
    if shed.lambs[lamb].activity == :waiting {
      expect lamb_doing(shed, lamb).starts_with("Waiting") == gets_licked
    }
  }
}

test "a lamb's card never disagrees with the ewe's tag about her milk" (night: Night, seed: u32) {
  set_time_limit(120s)
  var shed = night.begin(seed), dice = random.new(seed)
  while not shed.is_dawn() {
    blunder_or_follow_one_move(edit shed, edit dice, wakes_at: 100)
    for id, lamb in shed.lambs {
      if lamb.activity == :rooting and lamb.place is :beside(ewe) {
        tag = words.milk_status(shed, ewe)
        is_short = tag.ends_with("too many") or tag == "has no milk"
        expect lamb_doing(shed, id).ends_with("too little milk.") == is_short
      }
    }
  }
}
