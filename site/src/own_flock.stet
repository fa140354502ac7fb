// A flock that's kept for five years. Each year is settled at dawn, and each autumn is confirmed.
import json { Json }
import random
import ./spring { Member, Spring }
import ./year { Choice, Year, takes_after }

pub const last_year = 5

// Why a dawn or a confirmation doesn't count.
pub type Refusal = other_flock | already_settled | already_confirmed | not_allowed

// This is "Your flock", with its whole history, and not one year's animals. It's known by its seed.
// `choices[n]` was made in the autumn after `years[n]`.
pub type Flock {
  pub readonly seed: Int,
  pub readonly founders: List<Member>,
  pub readonly years: List<Year> = [],
  pub readonly choices: List<Choice> = [],
}
  // Dawns and autumns take turns, and there's no fifth autumn.
  claim @choices.size <= @years.size <= @choices.size + 1 and @choices.size < 5
  claim @founders.size == 8 and every ewe in @founders { ewe.mothers is none }
  claim every at, choice in @choices { @years[at].objection(choice) is none }

  // Every ewe is a founder, or a lamb that thrived here in an earlier year.
  // allow(slow-guard): there are at most five years, each of ten ewes and thirty lambs.
  claim every at, settled in @years {
    every ewe in settled.ewes { belongs(ewe, @founders, @years, at) }
  }

  // What's settled never changes.
  claim every method {
    @seed == old @seed
      and @founders == old @founders
      and (every at, settled in old @years { @years.get(at) == settled })
      and every at, choice in old @choices { @choices.get(at) == choice }
  }

pub Flock is Json

// This looks at just the first `count` years.
spec fn belongs(ewe: Member, founders: [Member], years: [Year], count: Int) -> Bool {
  (any founder in founders { Member { ..founder, milk: ewe.milk } == ewe })
    or any at, settled in years {
      at < count and any lamb in settled.lambs { takes_after(ewe, settled, lamb) }
    }
}

pub fn Flock.new(seed: Int) -> Flock { Flock { seed, founders: spring.founders(seed) } }

// The year that it's in, which counts from 1 and lasts until its autumn is confirmed.
pub fn Flock.year(self) -> Int { @choices.size + 1 }

// This year, once its dawn has come.
pub fn Flock.summer(self) -> Year? { copy @years.get(@choices.size) }

pub fn Flock.is_finished(self) -> Bool { @years.size == last_year }

pub fn Flock.total(self) -> Int {
  claim result
    == @years.sum(settled => settled.lambs.count(lamb => lamb.grown.outcome == :thriving))

  @years.sum(settled => settled.thriving().size)
}

pub fn Flock.spring(self) -> Spring {
  claim result.flock == @seed and result.year == @choices.size + 1
  claim every ewe in result.ewes { belongs(ewe, @founders, @years, @choices.size) }

  var ewes = copy @founders, taken_names = @founders.map(ewe => ewe.name)
  for at, choice in @choices {
    ewes = @years[at].next_ewes(choice)
    taken_names.append(choice.kept.map(lamb => @years[at].lambs[lamb].name))
  }

  var dice = random.stream(@seed, -@year())
  dice.shuffle(edit ewes)
  Spring { flock: @seed, year: @year(), ewes, taken_names }
}

// Adds the year that this spring came to.
pub fn Flock.settle(edit self, dealt: Spring, settled: Year) {
  require settled.ewes == dealt.ewes

  // A year counts once, and only for the flock that it was dealt from.
  claim if succeeds { dealt.flock == @seed and dealt.year == old @years.size + 1 }
  claim if old @years.size == old @choices.size and dealt == (old self).spring() { succeeds }
  claim if fails { identical(self, old self) } else { @years == old @years + [settled] }
  claim @choices == old @choices

  is_this_spring = dealt == @spring()
  if dealt.flock == @seed and dealt.year <= @years.size { fail Refusal.already_settled }
  if not is_this_spring { fail Refusal.other_flock }
  @years.push(settled)
}

// Ends the autumn of that year of the flock with that seed.
pub fn Flock.confirm(edit self, seed: Int, number: Int, choice: Choice) {
  claim succeeds
    == (seed == @seed
      and number == old @choices.size + 1 == @years.size
      and number < 5
      and @years[number - 1].objection(choice) is none)
  claim if fails { identical(self, old self) } else { @choices == old @choices + [choice] }
  claim @years == old @years

  if seed != @seed { fail Refusal.other_flock }
  if number < @year() { fail Refusal.already_confirmed }
  is_autumn = number == @years.size and not @is_finished()
  if not is_autumn or @years[number - 1].objection(choice) is not none { fail Refusal.not_allowed }
  @choices.push(choice)
}
