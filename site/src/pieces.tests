import math { tau }
import ./samples { largest_spring, long_drag }
import ./shepherds { run_until }

type Fraction = Int where 0 <= it <= 100

// Three mothers are penned, and the oldest lambs are in one place, with no others.
fn crowded(count: Int, place: Place) -> Shed {
  var shed = largest_spring(0).begin()
  for pen in 0..pen_count { _ = shed.attempt(:pen(pen, pen)) }
  run_until(edit shed, 260)
  for id in shed.lamb_ids() {
    _ = shed.attempt(:carry(id, if id < count { place } else { :beside(9) }))
  }

  shed
}

fn beside(spot: Point, across: F64, down: F64) -> Point {
  Point { x: spot.x + across, y: spot.y + down }
}

const places: List<Place> = [:lamp, :beside(0), :beside(1), :beside(2)]

// As they're drawn, a sheaf is 22.75 in radius, and a bottle reaches 11 to each side of its spot,
// 30 above and 24 below. These tests don't read measures.stet, so that a slip there shows here.
test "bedding or a bottle that's let go on any part of its own place is put back, in any crowd" (
  fractions: List<(Fraction, Fraction)>,
  is_tall: Bool,
  crowd: u8,
) {
  floor = Floor { ewes: 10, is_tall }
  shed = crowded(crowd % 31, each(places))
  for (first, second) in fractions {
    (a, b) = (F64(first) / 100.0, F64(second) / 100.0)
    for pen in 0..pen_count {
      at = beside(floor.bedding_spot(pen), 22.75 * a * (b * tau).cos(), 22.75 * a * (b * tau).sin())
      expect drop(shed, floor, :bedding(pen), at, long_drag) == :put_back
    }

    for bottle in 0..shed.bottles {
      at = beside(floor.bottle_spot(bottle), 22.0 * a - 11.0, 54.0 * b - 30.0)
      expect drop(shed, floor, :bottle, at, long_drag) == :put_back
    }
  }
}

test "bedding or a bottle that's let go on a lamb's patch or its face goes to that lamb" {
  floor = Floor { ewes: 10, is_tall: each(false, true) }
  place = each(Place.lamp, Place.beside(0))
  count = if place == :lamp { each(1..=10) } else { each(1..=6) }
  shed = crowded(count, place)
  for id in 0..count {
    for (across, down) in [(-3.0, -22.0), (17.0, -31.0)] {
      at = beside(floor.lamb_spot(shed, id), across, down)
      expect drop(shed, floor, :bedding(0), at, long_drag) == :chore(:rub(id, 0))
      expect drop(shed, floor, :bottle, at, long_drag) == :chore(:bottle(id))
    }
  }
}

test "bedding or a bottle is put back within 10 px of the press, even over a lamb, but no animal is" {
  (shed, floor) = (crowded(1, :lamp), Floor { ewes: 10, is_tall: false })
  on_lamb = beside(floor.lamb_spot(shed, 0), 0.0, -20.0)
  for (piece, chore) in [(Piece.bedding(0), Chore.rub(0, 0)), (Piece.bottle, Chore.bottle(0))] {
    expect drop(shed, floor, piece, on_lamb, 10.0) == :put_back
    expect drop(shed, floor, piece, on_lamb, 10.5) == :chore(chore)
    expect drop(shed, floor, piece, floor.straw(4).center(), long_drag) == :missed
  }

  expect drop(shed, floor, :lamb(1), on_lamb, 9.0) == :chore(:carry(1, :lamp))
  expect drop(shed, floor, :ewe(0), on_lamb, 9.0) == :chore(:turn_out(0))
}
