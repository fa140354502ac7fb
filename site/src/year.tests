import random
import ./chores { Chore }
import ./sample_years { best_first_year, founders, maud, nell, wren, year_of }
import ./samples { any_spring }
import ./shepherds { blunder, run_until }

test next_milk {
  3, 3 => 2
  3, 2 => 3
  3, 0 => 3
  2, 4 => 1
  2, 3 => 1
  2, 2 => 2
  2, 1 => 3
  2, 0 => 3
  1, 2 => 0
  1, 1 => 1
  1, 0 => 2
  0, 0 => 1
}

fn outlook(year: Year, choice: Choice) -> (Int, Int) {
  ewes = year.next_ewes(choice)
  (ewes.sum(ewe => Int(ewe.litter)), ewes.sum(ewe => Int(ewe.milk)))
}

test "next spring's lambs and milk follow the choice" {
  year = best_first_year()
  expect outlook(year, Choice {}) == (15, 15)
  expect outlook(year, Choice { kept: [wren] }) == (18, 18)
  expect outlook(year, Choice { kept: [wren], sold: [nell] }) == (15, 16)
}

test "a kept lamb has one mother's face and litter, and the other's temper and this year's milk" {
  ewes = best_first_year().next_ewes(Choice { kept: [wren], sold: [nell] })
  mothers = Mothers { born_to: "Nell", raised_by: "Maud" }
  expect ewes.last()
    == Member { name: "Wren", face: :black, temper: :easy, litter: 3, milk: 3, mothers }
  expect ewes[0] == Member { ..founders[maud], milk: 2 } and not ewes.any(ewe => ewe.name == "Nell")
}

test "only a lamb that thrived can be kept, and not a third" {
  var year = best_first_year()
  expect year.objection(Choice { kept: [0, 14] }) is none
  expect year.objection(Choice { kept: [0, 1, 2] }) == :too_many_kept
  expect year.objection(each(Choice { kept: [15] }, Choice { sold: [8] })) == :unknown_animal
  year.lambs[14].grown.outcome = each(:thin, :set_back, :bottle_fed)
  expect year.objection(Choice { kept: [0, 14] }) == :did_not_thrive(14)
}

test "the flock has to end with six to ten" {
  eight = best_first_year()
  expect eight.objection(Choice { sold: [0, 1, 2] }) == :too_few
  expect eight.objection(Choice { sold: [0, 1, 2], kept: [0] }) is none
  ten = year_of(eight.next_ewes(Choice { kept: [0, 1] }), 5)
  expect ten.objection(Choice { kept: [0] }) == :too_many
  expect ten.objection(Choice { kept: [0], sold: [9] }) is none
}

test "with no lamb to keep, autumn can be confirmed as it is" {
  expect year_of(founders, 0).objection(Choice {}) is none
}

test "however a night went, its year reads back, and each ewe's milk follows the rule" (seed: u32) {
  dealt = any_spring(seed)
  var shed = dealt.begin(), dice = random.new(seed)
  blunder(edit shed, edit dice, until: shed.dawn)
  year = at_dawn(dealt, shed)
  expect json.decode<Year>(json.encode(year)) == year

  // By her milk, and then by how many she raised.
  table_of_milk = [[1, -1, -1, -1], [2, 1, 0, 0], [3, 3, 2, 1], [3, 3, 3, 2]]
  lines = flock_book.lines(year.ewes_at_grass(), year.lambs)
  for id, ewe in year.next_ewes(Choice {}) {
    raised = lines.count(line => line.raised_by == ewe.name)
    expect ewe.milk == table_of_milk[dealt.ewes[id].milk][min(raised, 3)]
    expect Member { ..ewe, milk: dealt.ewes[id].milk } == dealt.ewes[id]
  }
}

// The first ewe to lamb has twins at minutes 3 and 5, and they wait under the lamp on a bottle
// each.
test "filling a bottle doesn't count as raising a lamb, in summer or in autumn" {
  ewes = founders.map(ewe => Member { ..ewe, litter: 2, milk: 3 })
  dealt = Spring { flock: 1, year: 2, ewes, taken_names: [] }
  var shed = dealt.begin()
  ewe = shed.births[0].mother
  _ = shed.attempt(:pen(ewe, 0))
  for (minute, chore) in [
    (3, Chore.carry(0, :lamp)), (5, :carry(1, :lamp)), (25, :bottle(0)), (25, :bottle(1)),
  ] {
    run_until(edit shed, minute)
    expect shed.attempt(chore) is none
  }

  run_until(edit shed, 63)
  expect shed.bottles == 2 and shed.attempt(:fill_bottle(ewe)) is none and shed.bottles == 3

  for twin in [0, 1] {
    for chore in [Chore.rub(twin, ewe), :carry(twin, :beside(ewe))] {
      expect shed.attempt(chore) is none
    }

    run_until(edit shed, shed.minute + 15)
  }

  run_until(edit shed, shed.dawn)
  year = at_dawn(dealt, shed)
  raised = year.lambs.filter(lamb => lamb.grown.raised_by == ewe)
  expect raised.map(lamb => lamb.grown.kilos) == [32, 32] and year.wintered(ewe).milk == 3
}
