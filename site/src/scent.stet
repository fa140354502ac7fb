// A scent is a point on a map, so two smells are alike when they're close together.
import math { tau }

pub const strongest = 1000

pub type Strength = Int where -strongest <= it <= strongest
pub type Percent = Int where 0 <= it <= 100

pub data Scent { x: Strength, y: Strength }

// The middle of the map.
pub const plain = Scent { x: 0, y: 0 }

// The square of the distance, which keeps every comparison in whole numbers.
pub fn Scent.gap_squared(self, other: Scent) -> Int {
  claim result >= 0
  claim (result == 0) == (self == other)

  (across, down) = (@x - other.x, @y - other.y)
  across * across + down * down
}

pub fn Scent.is_within(self, reach: Strength, other: Scent) -> Bool {
  @gap_squared(other) <= reach * reach
}

// The scent at this distance, in a direction that's given as a fraction of a whole turn.
pub fn Scent.step(self, distance: F64, turn: F64) -> Scent {
  Scent {
    x: (F64(@x) + distance * (turn * tau).cos()).to_int_clamped(-strongest, strongest),
    y: (F64(@y) + distance * (turn * tau).sin()).to_int_clamped(-strongest, strongest),
  }
}

// Returns this scent with some of another mixed in.
pub fn Scent.toward(self, target: Scent, share: Percent) -> Scent {
  claim if share == 0 { result == self }
  claim if share == 100 { result == target }
  claim result.gap_squared(target) <= @gap_squared(target)

  Scent { x: blend(@x, target.x, share), y: blend(@y, target.y, share) }
}

fn blend(from: Strength, to: Strength, share: Percent) -> Strength {
  claim min(from, to) <= result <= max(from, to)
  claim if share == 0 { result == from }
  claim if share == 100 { result == to }

  from + (to - from) * share / 100
}
