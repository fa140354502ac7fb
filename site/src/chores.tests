import random
import ./nights { Night }
import ./samples { any_spring, dot, fig, maud, nell, pip, two_ewes, two_penned_ewes }
import ./shepherds { any_chore, run_until }

// Both ewes are in pens, and both windows have shut.
fn settled() -> Shed {
  var shed = two_penned_ewes()
  run_until(edit shed, 100)
  shed
}

test "a lamb that's only carried over is refused, and gets no milk" {
  var shed = settled()
  before = shed.lambs[dot].suckled
  expect shed.attempt(:carry(dot, :beside(nell))) is none
  run_until(edit shed, 200)
  expect shed.lambs[dot].activity == :nudged and shed.lambs[dot].suckled == before
  expect shed.diary.count(entry => entry.event == :refused(nell, dot)) == 1
}

test "bedding and nursing win a foster mother, and the record still names the birth mother" {
  var shed = settled()
  _ = shed.attempt(:carry(dot, :beside(nell)))
  expect shed.attempt(:rub(dot, nell)) is none
  run_until(edit shed, 400)
  expect shed.ewes[nell].would_keep(shed.lambs[dot])
  expect not shed.ewes[maud].accepts(shed.lambs[dot])
  expect shed.diary.count(entry => entry.event == :adopted(nell, dot)) == 1
  expect shed.lambs[dot].birth_mother == maud
}

test "a stranger that's beside her in her window is learned with no bedding" {
  var shed = two_penned_ewes()
  run_until(edit shed, 62)
  _ = shed.attempt(:carry(dot, :beside(nell)))
  run_until(edit shed, 71)
  expect shed.ewes[nell].licked == [fig, dot] and shed.ewes[nell].would_keep(shed.lambs[dot])
}

test "a lamb that's brought too late to be licked all over isn't learned" {
  for (arrival, is_learned) in [(83, true), (84, false)] {
    var shed = two_penned_ewes()
    run_until(edit shed, arrival)
    _ = shed.attempt(:carry(dot, :beside(nell)))
    run_until(edit shed, 95)
    expect shed.ewes[nell].accepts(shed.lambs[dot]) == is_learned
  }
}

test "bedding comes from a penned mother, and takes a quarter of an hour to come back" {
  var shed = two_ewes()
  run_until(edit shed, 10)
  expect shed.attempt(:rub(pip, nell)) == :not_lambed(nell)
  expect shed.attempt(:rub(pip, maud)) == :not_penned(maud)
  _ = shed.attempt(:pen(maud, 2))
  run_until(edit shed, 24)
  expect shed.attempt(:rub(pip, maud)) == :straw_too_fresh(maud, 1)
  shed.tick()
  expect shed.attempt(:rub(pip, maud)) is none
  expect shed.attempt(:rub(dot, maud)) == :straw_too_fresh(maud, 15)
}

test "a pen holds one ewe, and a ewe is in one pen" {
  var shed = settled()
  expect shed.attempt(:pen(maud, 1)) == :pen_taken(nell)
  expect shed.attempt(:pen(maud, 0)) == :already_there
  expect shed.attempt(:pen(maud, 2)) is none
  expect (shed.pens.occupant(0), shed.pens.occupant(2)) == (none, maud)
  expect shed.attempt(:turn_out(nell)) is none
  expect shed.attempt(:turn_out(nell)) == :already_there
}

test "a full lamb takes no bottle, and the bottles run out" {
  var shed = settled()
  _ = shed.attempt(:carry(dot, :lamp))
  for minute in [110, 200] {
    run_until(edit shed, minute)
    expect shed.attempt(:bottle(dot)) is none
    expect shed.attempt(:bottle(dot)) is not none
  }

  run_until(edit shed, 300)
  expect shed.attempt(:bottle(dot)) == :no_bottles
}

test "a lamb keeps its borrowed smell when it's carried and given a bottle" {
  var shed = settled()
  for chore in [Chore.rub(dot, nell), :carry(dot, :lamp), :bottle(dot)] {
    expect shed.attempt(chore) is none
    expect shed.lambs[dot].scent() == shed.ewes[nell].scent
  }
}

test "what stops a bottle being filled is said in order: lambing, a pen, the shelf, her milk" {
  var shed = two_ewes()
  run_until(edit shed, 10)
  expect shed.attempt(:fill_bottle(nell)) == :not_lambed(nell)
  expect shed.attempt(:fill_bottle(maud)) == :not_penned_to_milk(maud)
  _ = shed.attempt(:pen(maud, 0))
  expect shed.attempt(:fill_bottle(maud)) == :bottles_full
  expect shed.attempt(:bottle(dot)) is none
  expect shed.attempt(:fill_bottle(maud)) == :too_little_milk(maud)
}

// Nell has 127 ml as she lambs at minute 60, and makes 7 more each minute.
test "a bottle takes a whole 240 ml, and another can be filled once she has made that again" {
  var shed = two_penned_ewes()
  run_until(edit shed, 60)
  _ = shed.attempt(:carry(fig, :lamp))
  for lamb in [dot, fig] { expect shed.attempt(:bottle(lamb)) is none }
  for (minute, short, left, bottles) in [(76, 239, 6, 1), (110, 237, 4, 2)] {
    run_until(edit shed, minute)
    expect shed.ewes[nell].udder.stock() == short
    expect shed.attempt(:fill_bottle(nell)) == :too_little_milk(nell)
    shed.tick()
    expect shed.attempt(:fill_bottle(nell)) is none
    expect (shed.ewes[nell].udder.stock(), shed.bottles) == (left, bottles)
  }
}

test "however often a shepherd milks, the shelf and the udders add up" (night: Night, seed: u32) {
  set_time_limit(120s)
  var shed = each(night.begin(seed), any_spring(seed).begin()), dice = random.new(seed)
  began_with = shed.bottles
  var filled = 0, given = 0
  while not shed.is_dawn() {
    chore = if dice.chance(0.5) {
      any_chore(edit dice, shed)
    } else {
      Chore.fill_bottle(shed.pens.occupant(dice.below(3)) else 0)
    }

    if shed.attempt(chore) is none {
      if chore is :fill_bottle(_) { filled += 1 }
      if chore is :bottle(_) { given += 1 }
    }

    expect shed.bottles == began_with - given + filled and filled <= given
    shed.tick()
  }

  expect shed.ewes.sum(ewe => ewe.udder.given)
    == shed.lambs.sum(lamb => lamb.suckled) + 240 * filled
}

test "no chore is done after dawn" {
  var shed = settled()
  run_until(edit shed, 400)
  expect shed.attempt(each(:carry(dot, :lamp), :fill_bottle(nell))) == :night_is_over
}
