import ./nights { Night }
import ./samples { dot, nell, run_until, two_penned_ewes }
import ./summer

fn thriving(shed: Shed) -> Int { summer.thriving_count(summer.flock(shed)) }

test "following the advice brings every lamb through" (night: Night, seed: u32) {
  set_time_limit(120s)
  var shed = night.begin(seed)
  follow_until(edit shed, shed.dawn)
  expect thriving(shed) == night.lamb_count()
}

test "it walks through an adoption in order: pen, bottle, wait, rub, carry" {
  var shed = two_penned_ewes()
  run_until(edit shed, 95)
  _ = shed.attempt(:turn_out(nell))
  expect tip(shed) == :pen_for_bedding(dot, nell)
  follow_until(edit shed, 96)

  // Dot's belly is empty by now, so a bottle comes before waiting.
  expect tip(shed) == :bottle(dot)
  _ = shed.attempt(:bottle(dot))
  expect tip(shed) == :await_straw(dot, nell)
  run_until(edit shed, 110)
  expect tip(shed) == :rub(dot, nell)
  _ = shed.attempt(:rub(dot, nell))
  expect tip(shed) == :reunite(dot, nell)
  _ = shed.attempt(:carry(dot, :beside(nell)))
  expect tip(shed) is none
}

test "it pens a ewe whose twin is waiting, and uses an open window before bedding" {
  var shed = two_penned_ewes()
  run_until(edit shed, 60)
  expect tip(shed) == :introduce(dot, nell)
  _ = shed.attempt(:carry(dot, :beside(nell)))
  shed.tick()
  _ = shed.attempt(:turn_out(nell))
  expect tip(shed) == :guard(nell)
}

// In the first four, a foster lamb drifts between a fussy ewe's circles. In the rest, the last
// adoption has to cross the whole map.
test "it wins the deals that it once lost" {
  var shed = Night.rush.begin(each(736467, 3935743, 6897449, 7404265, 41479722, 53128571, 55044969))
  follow_until(edit shed, shed.dawn)
  expect thriving(shed) == 15
}

test "it doesn't turn a ewe out only to pen her again" {
  var shed = Night.rush.begin(55044969)
  while not shed.is_dawn() {
    first = tip(shed)
    if first?.chore(shed) is some(chore) { _ = shed.attempt(chore) }
    if first is some(:free_pen(ewe)) {
      expect tip(shed)?.chore(shed) != :pen(ewe, shed.pens.free_pen() else 0)
    }

    shed.tick()
  }
}
