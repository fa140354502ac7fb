import random
import ./advice
import ./chores { Chore }
import ./ewe { Ewe }
import ./lamb { LambId }
import ./nights { Night }
import ./reception
import ./samples { dot, far_lamb_licked, largest_spring, maud, nell, pip, two_penned_ewes }
import ./shepherds { blunder_or_follow_one_move, follow_one_move_a_minute, run_until }
import ./summer

test "the old shepherd doesn't say that all's well while a lamb has nowhere to go" {
  var shed = two_penned_ewes()
  run_until(edit shed, 20)
  expect advice.tip(shed) is none
  expect lull(shed).starts_with("There are more lambs than milk for now.")
}

test "the old shepherd doesn't say to hurry on to dawn while a lamb is about to wander off" {
  var shed = far_lamb_licked()
  expect lull(shed) == "That's all of them born. You could hurry on to dawn."
  for ewe in [maud, nell] { _ = shed.attempt(:turn_out(ewe)) }
  expect advice.tip(shed) is none
  expect lull(shed) == "That's all of them born, but keep an eye on them until they've settled."
  _ = follow_one_move_a_minute(edit shed, until: 200)
  expect lull(shed) == "That's all of them born. You could hurry on to dawn."
}

test "the old shepherd doesn't send for a bottle when there are none" {
  var shed = two_penned_ewes()
  run_until(edit shed, 3)
  for lamb in [pip, dot] {
    expect lull(shed).ends_with("with the lamp and a bottle.")
    _ = shed.attempt(:bottle(lamb))
  }

  expect lull(shed) == "There are more lambs than milk for now. Keep the extras under the lamp."
}

test "when a flock is short of milk, the advice names each extra lamb, and then leaves them be" {
  var shed = largest_spring(0).begin()
  run_until(edit shed, 419)
  while advice.tip(shed) is some(:set_aside(lamb)) {
    name = shed.lambs[lamb].name
    expect tip(shed, :set_aside(lamb))
      == "There's no milk to spare for {name}. Drag {name} under the lamp."
    _ = shed.attempt(:carry(lamb, :lamp))
  }

  expect lull(shed)
    == "There are more lambs than milk this year. Leave the extras under the lamp until dawn."
}

// A shepherd's moves at random, with the minute of each.
const blunders: List<(Int, Chore)> = [
  (4, :carry(0, :lamp)), (19, :bottle(0)), (22, :pen(5, 0)), (42, :carry(2, :lamp)),
  (49, :carry(1, :beside(1))), (50, :pen(0, 2)), (76, :pen(3, 1)), (80, :bottle(0)),
  (93, :carry(2, :beside(3))), (104, :carry(0, :beside(4))), (105, :carry(1, :lamp)),
  (107, :rub(0, 5)), (109, :turn_out(0)), (115, :carry(0, :beside(2))),
  (121, :carry(3, :beside(0))), (126, :bottle(4)), (129, :rub(3, 5)), (133, :carry(1, :beside(4))),
]

test "the old shepherd says so when a lamb has to wait for a pen" {
  var shed = Night.quiet.begin(50), said = List<Text>()
  for (minute, chore) in blunders {
    run_until(edit shed, minute)
    expect shed.attempt(chore) is none
  }

  run_until(edit shed, 140)
  while not shed.is_dawn() {
    _ = follow_one_move_a_minute(edit shed, until: shed.minute + 1)
    if advice.tip(shed) is some(advised) { said.push(tip(shed, advised)) }
  }

  expect said.any(line => line.ends_with("but every pen is needed just now."))
}

fn is_looked_after(shed: Shed, lamb: LambId) -> Bool {
  shed.lambs[lamb].place is :beside(ewe) and reception.of(shed, ewe, lamb) != :refuses
}

fn is_advice_still_needed(shed: Shed) -> Bool {
  var alone = copy shed, advised = copy shed
  run_until(edit alone, shed.dawn)
  _ = follow_one_move_a_minute(edit advised, until: shed.dawn)
  summer.thriving_count(summer.grown_lambs(alone))
    < summer.thriving_count(summer.grown_lambs(advised))
}

test "however the night has gone, the advice in a lull is true" (night: Night, seed: u32) {
  set_time_limit(120s)
  var shed = night.begin(seed), dice = random.new(seed), last_line = ""
  wakes_at = dice.below(200)
  while not shed.is_dawn() {
    line: Text = if advice.tip(shed) is none { lull(shed) } else { "" }
    if line.contains("bottle") { expect shed.bottles > 0 }
    if line.contains("hurry") and line != last_line { expect not is_advice_still_needed(shed) }
    if not line.is_empty() and not line.contains("more lambs than milk") {
      expect shed.lamb_ids().all(lamb => is_looked_after(shed, lamb))
    }

    last_line = line
    blunder_or_follow_one_move(edit shed, edit dice, wakes_at)
  }
}

test "the diary names the right ewe and lamb" {
  var shed = two_penned_ewes()
  run_until(edit shed, 60)
  events: List<Event> = [
    :strayed(pip, nell),
    :refused(nell, pip),
    :adopted(nell, pip),
    :hungry(dot),
  ]
  expect events.map(event => entry(shed, event)) == [
    "Pip wanders over to Nell.",
    "Nell nudges Pip away.",
    "Pip now passes with Nell, even without bedding.",
    "Dot is getting hungry.",
  ]
}

// Maud is dry, so Pip and Dot both wait, and Nell will have one place to spare.
test "when milk is short, a lull speaks of a bottle only while each waiting lamb has a place to come" {
  both = two_penned_ewes()
  ewes = [Ewe("Maud", :white, both.ewes[maud].scent, :steady, 0), both.ewes[nell]]
  var shed = Shed(ewes, both.births, 400, 2, 0, is_own_flock: true)
  run_until(edit shed, 2)
  expect lull(shed).ends_with("with the lamp and a bottle.")
  run_until(edit shed, 3)
  expect lull(shed) == "There are more lambs than milk for now. Keep the extras under the lamp."
}
