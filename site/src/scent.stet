// A scent is a point on a map, so two smells are alike when they're close together.
import json { Json }
import math { tau }

pub const strongest = 1000

pub type Strength = Int where -strongest <= it <= strongest
pub type Percent = Int where 0 <= it <= 100

pub data Scent is Json { x: Strength, y: Strength }

// The middle of the map.
pub const plain = Scent { x: 0, y: 0 }

// The square of the distance, which keeps every comparison in whole numbers.
pub fn Scent.gap_squared(self, other: Scent) -> Int {
  claim result >= 0
  claim (result == 0) == (self == other)

  (across, down) = (@x - other.x, @y - other.y)
  across * across + down * down
}

pub fn Scent.is_within(self, reach: Strength, other: Scent) -> Bool {
  @gap_squared(other) <= reach * reach
}

// The scent at this distance, in a direction that's given as a fraction of a whole turn.
pub fn Scent.step(self, distance: F64, turn: F64) -> Scent {
  Scent {
    x: (F64(@x) + distance * (turn * tau).cos()).to_int_clamped(-strongest, strongest),
    y: (F64(@y) + distance * (turn * tau).sin()).to_int_clamped(-strongest, strongest),
  }
}

// Returns this scent with some of another mixed in.
pub fn Scent.toward(self, target: Scent, share: Percent) -> Scent {
  claim if share == 0 { result == self }
  claim if share == 100 { result == target }
  claim result.gap_squared(target) <= @gap_squared(target)
  claim is_mix(result, self, target, share)

  // Rounding can only hold a scent still once it's within 100 of the target both across and down.
  claim if share > 0 and @gap_squared(target) >= 2 * 100 * 100 {
    result.gap_squared(target) < @gap_squared(target)
  }

  Scent { x: blend(@x, target.x, share), y: blend(@y, target.y, share) }
}

// Whether `mix` is this many percent of the way from one scent to another, rounded toward the
// first.
pub spec fn is_mix(mix: Scent, from: Scent, to: Scent, percent: Int) -> Bool {
  is_part(mix.x - from.x, to.x - from.x, percent)
    and is_part(mix.y - from.y, to.y - from.y, percent)
}

spec fn is_part(part: Int, whole: Int, percent: Int) -> Bool {
  lost = whole * percent - part * 100
  if whole >= 0 { 0 <= lost < 100 } else { -100 < lost <= 0 }
}

fn blend(from: Strength, to: Strength, share: Percent) -> Strength {
  claim min(from, to) <= result <= max(from, to)
  claim if share == 0 { result == from }
  claim if share == 100 { result == to }
  claim is_part(result - from, to - from, share)
  claim (result - to) * (result - to) <= (from - to) * (from - to)
  claim if share > 0 and (from - to) * (from - to) >= 100 * 100 {
    (result - to) * (result - to) < (from - to) * (from - to)
  }

  from + (to - from) * share / 100
}

pub proof fn a_weaker_mix_is_nearer(from: Scent, to: Scent, less: Percent, more: Percent) {
  require less <= more
  claim from.toward(to, less).gap_squared(from) <= from.toward(to, more).gap_squared(from)

  (weak, strong) = (from.toward(to, less), from.toward(to, more))
  smaller_part(weak.x - from.x, strong.x - from.x, to.x - from.x, less, more)
  smaller_part(weak.y - from.y, strong.y - from.y, to.y - from.y, less, more)
}

proof fn smaller_part(small: Int, large: Int, whole: Int, less: Percent, more: Percent) {
  require less <= more and is_part(small, whole, less) and is_part(large, whole, more)
  claim small * small <= large * large
}
