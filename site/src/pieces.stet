// The things that can be picked up, and what it means to put one down somewhere.
import json { Json }
import ./chores { Chore }
import ./floor { Floor, Point }
import ./lamb { EweId, LambId, Place }
import ./pens { PenId, pen_count }
import ./shed { Shed }

pub type Piece = lamb(LambId) | ewe(EweId) | bedding(EweId) | bottle
pub Piece is Json

// Bedding or a bottle goes to the nearest lamb, if there's one this close.
const arms_reach = 60.0
const lamb_middle = 20.0

pub fn drop(shed: Shed, floor: Floor, piece: Piece, at: Point) -> Chore? {
  if not floor.has(at) { return none }
  match piece {
    :lamb(lamb) => :carry(lamb, try place_at(shed, floor, at))
    :ewe(ewe) => if pen_at(floor, at) is some(pen) { :pen(ewe, pen) } else { :turn_out(ewe) }
    :bedding(ewe) => :rub(try lamb_at(shed, floor, at), ewe)
    :bottle => :bottle(try lamb_at(shed, floor, at))
  }
}

fn pen_at(floor: Floor, at: Point) -> PenId? {
  for pen in 0..pen_count {
    if floor.pen(pen).has(at) { return pen }
  }

  none
}

fn place_at(shed: Shed, floor: Floor, at: Point) -> Place? {
  if floor.lamp().has(at) { return :lamp }
  :beside(try shed.ewe_ids().first_where(ewe => floor.bay_of(shed, :beside(ewe)).has(at)))
}

fn lamb_at(shed: Shed, floor: Floor, at: Point) -> LambId? {
  below = Point { ..at, y: at.y + lamb_middle }
  shed.lamb_ids()
    .filter(id => floor.lamb_spot(shed, id).distance(below) <= arms_reach)
    .min_by(id => floor.lamb_spot(shed, id).distance(below).to_int_clamped(0, 1000))
}
