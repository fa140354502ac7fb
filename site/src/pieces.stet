// The things that can be picked up, and what it means to put one down somewhere.
import json { Json }
import ./chores { Chore }
import ./floor { Floor, Point }
import ./lamb { EweId, LambId, Place }
import ./pens { PenId, pen_count }
import ./shed { Shed }

pub type Piece = lamb(LambId) | ewe(EweId) | bedding(EweId) | bottle
pub Piece is Json

// Bedding or a bottle goes to the nearest lamb, if there's one this close.
const arms_reach = 60.0

// These are measured from a lamb's spot.
const lamb_middle = Point { x: 0.0, y: -20.0 }
const lamb_face = Point { x: 17.0, y: -31.0 }

const sheaf_radius = 23.0

pub fn drop(shed: Shed, floor: Floor, piece: Piece, at: Point) -> Chore? {
  if not floor.has(at) or is_over_its_place(shed, floor, piece, at) { return none }
  match piece {
    :lamb(lamb) => :carry(lamb, try place_at(shed, floor, at))
    :ewe(ewe) => if pen_at(floor, at) is some(pen) { :pen(ewe, pen) } else { :turn_out(ewe) }
    :bedding(ewe) => :rub(try lamb_at(shed, floor, at), ewe)
    :bottle => :bottle(try lamb_at(shed, floor, at))
  }
}

// Whether this is bedding over its own sheaf, or a bottle over the shelf. A lamb may be in reach.
pub fn is_over_its_place(shed: Shed, floor: Floor, piece: Piece, at: Point) -> Bool {
  match piece {
    :bedding(ewe) =>
      shed.pens.pen_of(ewe) is some(pen) and floor.bedding_spot(pen).distance(at) <= sheaf_radius
    :bottle => {
      (first, last) = (floor.bottle_spot(0), floor.bottle_spot(shed.bottles_at_dusk - 1))
      first.x - 13.0 <= at.x <= last.x + 13.0 and first.y - 32.0 <= at.y <= first.y + 26.0
    }
    :lamb(_) | :ewe(_) => false
  }
}

fn pen_at(floor: Floor, at: Point) -> PenId? {
  for pen in 0..pen_count {
    if floor.pen(pen).has(at) { return pen }
  }

  none
}

fn place_at(shed: Shed, floor: Floor, at: Point) -> Place? {
  if floor.lamp().has(at) { return :lamp }
  :beside(try shed.ewe_ids().first_where(ewe => floor.bay_of(shed, :beside(ewe)).has(at)))
}

// In a close row, a lamb's face is nearer the middle of the next one than its own.
fn lamb_at(shed: Shed, floor: Floor, at: Point) -> LambId? {
  in_reach =
    shed.lamb_ids().filter(id => gap(floor.lamb_spot(shed, id), lamb_middle, at) <= arms_reach)
  in_reach.min_by(id => {
    spot = floor.lamb_spot(shed, id)
    min(gap(spot, lamb_middle, at), gap(spot, lamb_face, at)).to_int_clamped(0, 1000)
  })
}

fn gap(spot: Point, part: Point, at: Point) -> F64 {
  Point { x: spot.x + part.x, y: spot.y + part.y }.distance(at)
}
