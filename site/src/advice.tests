import random
import ./foresight
import ./lamb { LambId }
import ./matching
import ./nights { Night }
import ./own_flock { Flock }
import ./routine
import ./samples { any_spring, dot, largest_spring, nell, pip, two_penned_ewes }
import ./shepherds {
  blunder, blunder_or_follow_one_move, follow_every_move, follow_one_move_a_minute,
  make_advised_move, make_every_advised_move, run_until,
}
import ./summer
import ./words
import ./year { Choice }

fn thriving(shed: Shed) -> Int { summer.thriving_count(summer.grown_lambs(shed)) }

test "following the advice brings every lamb through" (night: Night, seed: u32) {
  set_time_limit(120s)
  var shed = night.begin(seed)
  _ = follow_one_move_a_minute(edit shed, until: shed.dawn)
  expect thriving(shed) == night.lamb_count()
}

test "the advice walks through an adoption in order: pen, bottle, wait, rub, carry" {
  var shed = two_penned_ewes()
  run_until(edit shed, 95)
  _ = shed.attempt(:turn_out(nell))
  expect tip(shed) == :pen_for_bedding(dot, nell)
  _ = follow_one_move_a_minute(edit shed, until: 96)

  // Dot's belly is empty by now, so a bottle comes before waiting.
  expect tip(shed) == :bottle(dot)
  _ = shed.attempt(:bottle(dot))
  expect tip(shed) == :await_straw(dot, nell)
  run_until(edit shed, 110)
  expect tip(shed) == :rub(dot, nell)
  _ = shed.attempt(:rub(dot, nell))
  expect tip(shed) == :reunite(dot, nell)
  _ = shed.attempt(:carry(dot, :beside(nell)))
  expect tip(shed) is none
}

test "the advice pens a ewe whose twin is waiting, and uses an open window before bedding" {
  var shed = two_penned_ewes()
  run_until(edit shed, 60)
  expect tip(shed) == :introduce(dot, nell)
  _ = shed.attempt(:carry(dot, :beside(nell)))
  shed.tick()
  _ = shed.attempt(:turn_out(nell))
  expect tip(shed) == :guard(nell)
}

// In the first four, a foster lamb drifts between a fussy ewe's circles. In the rest, the last
// adoption has to cross the whole map.
test "the advice wins the deals that it once lost" {
  var shed = Night.rush.begin(each(736467, 3935743, 6897449, 7404265, 41479722, 53128571, 55044969))
  _ = follow_one_move_a_minute(edit shed, until: shed.dawn)
  expect thriving(shed) == 15
}

test "the advice doesn't turn a ewe out only to pen her again" {
  var shed = Night.rush.begin(55044969)
  while not shed.is_dawn() {
    if make_advised_move(edit shed)?.chore is some(:turn_out(ewe)) {
      expect tip(shed)?.chore(shed) != :pen(ewe, shed.pens.free_pen() else 0)
    }

    shed.tick()
  }
}

// Follows the advice until dawn, and returns each move that it called for, in words.
fn moves_until_dawn(edit shed: Shed) -> List<Text> {
  moves = follow_every_move(edit shed, until: shed.dawn)
  (lambs, ewes) = (shed.lambs.map(lamb => lamb.name), shed.ewes.map(ewe => ewe.name))
  moves.map(
    move => words.clock(shed, move.minute) + ": " + match move.chore {
      :carry(lamb, :beside(ewe)) => "carry {lambs[lamb]} to {ewes[ewe]}"
      :carry(lamb, :lamp) => "put {lambs[lamb]} under the lamp"
      :rub(lamb, ewe) => "rub {lambs[lamb]} with {ewes[ewe]}'s bedding"
      :bottle(lamb) => "give {lambs[lamb]} a bottle"
      :pen(ewe, _) => "pen {ewes[ewe]}"
      :turn_out(ewe) => "turn {ewes[ewe]} out"
      :fill_bottle(ewe) => "fill a bottle from {ewes[ewe]}"
    }
  )
}

// This is the example in README.md.
test "on the first night, the advice calls for ten moves, and all ten lambs thrive" {
  var shed = Night.quiet.begin(2)
  expect moves_until_dawn(edit shed) == [
    "12:30 am: pen Peggy",
    "12:45 am: rub Jet with Peggy's bedding",
    "12:45 am: carry Jet to Peggy",
    "1:37 am: pen Dilys",
    "1:38 am: rub Jet with Peggy's bedding",
    "2:14 am: pen Olive",
    "2:45 am: carry Kit to Bess",
    "2:46 am: turn Dilys out",
    "2:46 am: pen Bess",
    "2:58 am: rub Jet with Peggy's bedding",
  ]

  expect thriving(shed) == 10
}

test "woken at 4:05 on the first night, the old shepherd waits until 4:11, and seven thrive" {
  var shed = Night.quiet.begin(2)
  run_until(edit shed, 245)
  expect moves_until_dawn(edit shed) == [
    "4:11 am: pen Bess",
    "4:11 am: pen Peggy",
    "4:11 am: give Jet a bottle",
    "4:26 am: rub Jet with Bess's bedding",
    "4:26 am: carry Jet to Bess",
    "4:26 am: rub Kit with Peggy's bedding",
    "4:26 am: carry Kit to Peggy",
  ]

  expect thriving(shed) == 7
}

fn thriving_if_woken(night: Night, seed: Int, minute: Int) -> Int {
  var shed = night.begin(seed)
  run_until(edit shed, minute)
  _ = follow_every_move(edit shed, until: shed.dawn)
  thriving(shed)
}

// Left alone, 6 thrive. The minutes are midnight, 2:00, 3:00, 4:05, 4:10 and 4:15.
test "on the first night, the advice saves what it can and loses none, however late it's taken" {
  (minute, fewest) = each((0, 10), (120, 10), (180, 9), (245, 6), (250, 6), (255, 7))
  expect thriving_if_woken(:quiet, 2, minute) >= fewest
}

test "taken from 4:00 under a full moon, the advice loses no lamb that would have thrived" {
  (seed, fewest) = each((1, 11), (3, 14), (15, 11))
  expect thriving_if_woken(:moon, seed, 360) >= fewest
}

// A single night that's been left alone or blundered through until this long before dawn.
fn untended(night: Night, seed: Int, minutes_left: Int, is_muddled: Bool) -> Shed {
  var shed = night.begin(seed), dice = random.new(seed)
  minute = shed.dawn - minutes_left
  if is_muddled {
    blunder(edit shed, edit dice, until: minute)
  } else {
    run_until(edit shed, minute)
  }

  shed
}

fn thriving_if_left_alone(shed: Shed) -> Int {
  var alone = copy shed
  run_until(edit alone, shed.dawn)
  thriving(alone)
}

test "on a single night, following all the advice from any minute on is never worse than nothing" (
  night: Night,
  seed: u32,
  is_muddled: Bool,
) {
  set_time_limit(120s)
  var dice = random.new(seed)
  var shed = untended(night, seed, 1 + dice.below(each(90, night.hours * 60)), is_muddled)
  var best_alone = 0
  while not shed.is_dawn() {
    best_alone = max(best_alone, thriving_if_left_alone(shed))
    _ = follow_every_move(edit shed, until: shed.minute + 1)
  }

  expect thriving(shed) >= best_alone
}

test "a single night's advice is never worse than the routine, and is too late just for lambs in need" (
  night: Night,
  seed: u32,
  is_muddled: Bool,
) {
  set_time_limit(120s)
  var dice = random.new(seed)
  var shed = untended(night, seed, 1 + dice.below(120), is_muddled), by_routine = copy shed
  _ = follow_every_move(edit by_routine, until: shed.dawn, adviser: routine.tip)
  while shed.minute < shed.dawn - 1 {
    if tip(shed) == :too_late { expect thriving_if_left_alone(shed) < night.lamb_count() }
    _ = follow_every_move(edit shed, until: shed.minute + 1)
  }

  _ = make_every_advised_move(edit shed)
  last_word = tip(shed)
  shed.tick()
  expect thriving(shed) >= thriving(by_routine)
  if summer.grown_lambs(shed).any(grown => grown.outcome is :thin | :bottle_fed) {
    expect last_word == :too_late
  }
}

test "five minutes before dawn, the advice starts no adoption, but sends a lamb to a willing ewe" {
  var shed = untended(:rush, 46, 5, false)
  expect thriving_if_left_alone(shed) == 6 and tip(shed) == :reunite(10, 7)
  _ = follow_every_move(edit shed, until: shed.dawn)
  expect thriving(shed) == 8
}

test "the advice is to leave lambs be when they need no help, and the routine would cost one" {
  var shed = untended(:quiet, 27, 35, true)
  _ = follow_every_move(edit shed, until: 281)
  expect routine.tip(shed) is not none and tip(shed) == :leave_be
  expect foresight.can_wait_for_dawn(shed)
}

// No ewe raises more lambs than her milk, and those that the flock can't feed are under the lamp.
fn expect_no_crowd(shed: Shed) {
  lambs = summer.grown_lambs(shed)
  for id, ewe in shed.ewes {
    expect lambs.count(grown => grown.raised_by == id) <= ewe.udder.feeds
  }

  extras = shed.lambs.size - shed.ewes.sum(ewe => Int(ewe.udder.feeds))
  expect shed.lambs.count(lamb => lamb.place == :lamp) >= extras
}

test "on a flock's night, following the advice leaves the extra lambs under the lamp" (seed: u32) {
  set_time_limit(120s)
  var shed = each(any_spring(seed), largest_spring(seed)).begin()
  _ = follow_one_move_a_minute(edit shed, until: shed.dawn)
  expect_no_crowd(shed)
}

test "on a flock's night, following all the advice from any minute leaves the extras under the lamp" (
  seed: u32,
) {
  set_time_limit(120s)
  var shed = each(any_spring(seed), largest_spring(seed)).begin(), dice = random.new(seed)
  wakes_at = shed.dawn - 1 - dice.below(each(60, 420))
  blunder(edit shed, edit dice, until: wakes_at)
  _ = follow_every_move(edit shed, until: shed.dawn)
  expect_no_crowd(shed)
}

test "with thirty lambs and milk for 25, the advice can bring 25 through" {
  var shed = largest_spring(0).begin()
  _ = follow_one_move_a_minute(edit shed, until: shed.dawn)
  expect thriving(shed) == 25 and shed.lambs.count(lamb => lamb.place == :lamp) == 5
}

test "on a flock's night, the advice keeps the bottles for lambs that may yet thrive" {
  both = two_penned_ewes()
  var shed = Shed(both.ewes[..1], both.births[..2], 400, 2, 0, is_own_flock: true)
  _ = follow_one_move_a_minute(edit shed, until: shed.dawn)

  // Maud's milk is kept for the twin that she has yet to bear, so Pip is the extra one.
  expect (shed.lambs[pip].place, shed.lambs[pip].belly, shed.bottles) == (:lamp, 0, 2)
}

// Plays the flock's next night by the advice, and settles it. Returns the shed at dawn, and the
// lambs that were given a bottle.
fn follow_every_move_of_a_year(edit flock: Flock) -> (Shed, List<LambId>) {
  dealt = flock.spring()
  var shed = dealt.begin(), given = List<LambId>()
  for move in follow_every_move(edit shed, until: shed.dawn) {
    if move.chore is :bottle(lamb) { given.push(lamb) }
  }

  flock.settle(dealt, year.at_dawn(dealt, shed))
  (shed, given)
}

fn named(shed: Shed, name: Str) -> LambId {
  shed.births.find_where(birth => birth.name == name) else panic("no lamb is called {name}")
}

// Flock 35 in its second spring, after a year by the advice from which May and Tam were kept.
fn flock_35() -> Flock {
  var flock = Flock(35)
  (first, _) = follow_every_move_of_a_year(edit flock)
  flock.confirm(35, 1, Choice { kept: [named(first, "May"), named(first, "Tam")] })
  flock
}

test "in year 2 of flock 35, Rye gets a ewe, and no bottle goes to the two extra lambs" {
  var flock = flock_35()
  (shed, given) = follow_every_move_of_a_year(edit flock)
  grown = summer.grown_lambs(shed)
  expect grown[named(shed, "Rye")].raised_by is not none
  expect (thriving(shed), grown.size) == (19, 21)
  expect given.all(lamb => grown[lamb].outcome != :bottle_fed)
}

test "in year 2 of flock 35, the bottles go to Jo, Bean and Zip, and Gus and Nib are left over" {
  var shed = flock_35().spring().begin()
  expect moves_until_dawn(edit shed).filter(move => move.contains("bottle"))
    == ["10:42 pm: give Jo a bottle", "11:48 pm: give Bean a bottle", "12:33 am: give Zip a bottle"]

  grown = summer.grown_lambs(shed)
  left_over = shed.lamb_ids().filter(id => grown[id].outcome == :bottle_fed)
  expect left_over.map(id => (shed.lambs[id].name, grown[id].kilos)) == [("Gus", 16), ("Nib", 16)]
}

fn milk(shed: Shed) -> Int { shed.ewes.sum(ewe => Int(ewe.udder.feeds)) }

// Keeps up to two lambs at random, as long as there's room in the flock.
fn keep_some(edit flock: Flock, edit dice: random.Rng) {
  settled = flock.summer() else panic("it isn't autumn")
  keeps = min(dice.below(3), 10 - settled.ewes.size)
  flock.confirm(flock.seed, flock.year(), Choice { kept: dice.sample(settled.thriving(), keeps) })
}

test "over a hundred flocks' nights that are short of milk, a bottle seldom goes to an extra lamb" {
  set_time_limit(120s)
  var nights = 0, wasteful_nights = 0, places = 0, thrived = 0
  for seed in 0..100 {
    var flock = Flock(seed), dice = random.new(seed)
    while not flock.is_finished() {
      if flock.summer() is not none { keep_some(edit flock, edit dice) }
      (shed, given) = follow_every_move_of_a_year(edit flock)
      if shed.lambs.size <= milk(shed) { continue }
      grown = summer.grown_lambs(shed)
      nights += 1
      if given.any(lamb => grown[lamb].outcome == :bottle_fed) { wasteful_nights += 1 }
      places += milk(shed)
      thrived += thriving(shed)
    }
  }

  expect nights > 100 and wasteful_nights * 20 <= nights

  // No advice could have more lambs thrive than there are places.
  expect thrived * 1000 >= places * 995
}

test "when milk is short, only as many of the oldest waiting get a bottle as there are places to come" (
  seed: u32,
) {
  set_time_limit(120s)
  var shed = each(any_spring(seed), largest_spring(seed)).begin(), dice = random.new(seed)
  if shed.births.size <= milk(shed) { return }
  wakes_at = dice.below(200)
  while shed.minute < 260 {
    homes = matching.homes(shed)
    if tip(shed) is some(:bottle(lamb)) and homes[lamb] is none {
      var places = 0
      for id, ewe in shed.ewes {
        litter = shed.births.count(birth => birth.mother == id)
        if not ewe.has_lambed() { places += max(ewe.udder.feeds - litter, 0) }
      }

      expect homes[..lamb].count(home => home is none) < places
    }

    blunder_or_follow_one_move(edit shed, edit dice, wakes_at)
  }
}

test "when milk is short, no stranger is offered a place while an older lamb has none" (seed: u32) {
  set_time_limit(120s)
  var shed = each(any_spring(seed), largest_spring(seed)).begin(), dice = random.new(seed)
  if shed.births.size <= milk(shed) { return }
  wakes_at = dice.below(200)
  while shed.minute < 300 {
    homes = matching.homes(shed)
    for id, lamb in shed.lambs {
      home = homes[id] else continue
      ewe = shed.ewes[home]
      is_her_newborn = lamb.birth_mother == home and ewe.nose.is_learning(shed.minute)
      if not (is_her_newborn or ewe.would_keep(lamb) or lamb.bedding?.scent == ewe.scent) {
        expect not homes[..id].has(none)
      }
    }

    blunder_or_follow_one_move(edit shed, edit dice, wakes_at)
  }
}
