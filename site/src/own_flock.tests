import ./sample_years { confirm, fifth_spring, first_summer, nell, settle, wren, year_of }
import ./shepherds { follow_one_move_a_minute, run_until }
import ./spring { Mothers }

test "in year 2, Wren is a ewe with both her mothers on record, though Nell has been sold" {
  var flock = first_summer()
  confirm(edit flock, Choice { kept: [wren], sold: [nell] })
  dealt = flock.spring()
  shed = dealt.begin()
  kept = dealt.ewes.find_where(ewe => ewe.name == "Wren") else panic("Wren wasn't kept")
  expect dealt.year == 2 and dealt.ewes.first_where(ewe => ewe.name == "Maud")?.milk == 2
  expect dealt.ewes[kept].mothers == Mothers { born_to: "Nell", raised_by: "Maud" }
  expect (shed.ewes[kept].face, shed.ewes[kept].nose.temper) == (:black, :easy)
  expect (shed.ewes[kept].udder.feeds, shed.unborn(kept)) == (3, 3)
  expect dealt.taken_names.has("Wren") and dealt.taken_names.has("Nell")
}

test "the first dawn counts, and a second for that year changes nothing" {
  var flock = first_summer()
  confirm(edit flock, Choice { kept: [wren] })
  dealt = flock.spring()
  flock.settle(dealt, year_of(dealt.ewes, 14))
  if each(false, true) { confirm(edit flock, Choice {}) }
  expect flock.settle(dealt, year_of(dealt.ewes, 16)) fails Refusal.already_settled
  expect flock.total() == 29
}

test "a night counts for nothing in another flock, or with ewes that weren't dealt" {
  var flock = Flock(1)
  var dealt = Flock(each(1, 2)).spring()
  if dealt.flock == 1 { dealt.ewes[0].name = "Stranger" }
  expect flock.settle(dealt, year_of(dealt.ewes, 15)) fails Refusal.other_flock
  expect flock.years.is_empty()
}

test "an autumn is confirmed once, for its own flock, after its dawn and within the rules" {
  var flock = first_summer()
  expect flock.confirm(2, 1, Choice {}) fails Refusal.other_flock
  expect flock.confirm(1, 1, Choice { sold: [0, 1, 2] }) fails Refusal.not_allowed
  flock.confirm(1, 1, Choice { sold: [0] })
  expect flock.confirm(1, 1, Choice {}) fails Refusal.already_confirmed
  expect flock.confirm(1, 2, Choice {}) fails Refusal.not_allowed
  expect flock.choices == [Choice { sold: [0] }]
}

test "the fifth dawn finishes the flock" {
  var flock = fifth_spring()
  expect not flock.is_finished()
  settle(edit flock, 19)
  expect flock.is_finished() and flock.total() == 87 and flock.year() == 5
  expect flock.confirm(1, 5, Choice {}) fails Refusal.not_allowed
}

test "a saved flock that breaks its rules can't be read" {
  var flock = first_summer()
  confirm(edit flock, Choice { kept: [wren] })
  settle(edit flock, 3)
  saved = json.encode(flock)
  expect json.try_decode<Flock>(saved) == flock
  (was, now) = each(
    (`"born_to":"Nell"`, `"born_to":"Maud"`),
    (`"outcome":"thriving"`, `"outcome":"thin"`),
    (`"birth_mother":7`, `"birth_mother":70`),
    (`"raised_by":2,`, `"raised_by":3,`),
    (`"kept":[1]`, `"kept":[1,2,3]`),
    (`"choices"`, `"other"`),
  )

  expect saved.contains(was) and json.try_decode<Flock>(saved.replace(was, now)) is none
}

fn any_choice(edit dice: random.Rng, settled: Year) -> Choice {
  loop {
    (keeps, sells) = (dice.below(3), dice.below(4))
    kept = dice.sample(settled.thriving(), keeps)
    choice = Choice { kept, sold: dice.sample(settled.unsold(Choice {}), sells) }
    if settled.objection(choice) is none { return choice }
  }
}

test "through five played years, names stay apart, places change, and the flock reads back" (
  seed: u32,
) {
  set_time_limit(120s)
  var flock = Flock(seed), dice = random.new(seed), ewe_names = Set<Text>(), total = 0
  var orders = Set<List<Text>>()
  loop {
    dealt = flock.spring()
    var shed = dealt.begin()
    ewe_names.extend(shed.ewes.map(ewe => ewe.name))
    orders.add(shed.ewes.map(ewe => ewe.name))
    lamb_names = Set.of(shed.births.map(birth => birth.name))
    expect lamb_names.size == shed.births.size and not lamb_names.has_any(ewe_names)

    _ = follow_one_move_a_minute(edit shed, until: dice.below(shed.dawn))
    run_until(edit shed, shed.dawn)
    settled = year.at_dawn(dealt, shed)
    flock.settle(dealt, settled)
    total += settled.lambs.count(lamb => lamb.grown.kilos == 32)
    expect flock.total() == total and json.decode<Flock>(json.encode(flock)) == flock
    if flock.is_finished() { break }
    confirm(edit flock, any_choice(edit dice, settled))
  }

  expect flock.years.size == 5 and orders.size > 2
}
