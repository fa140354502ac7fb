// The things that can be picked up, and what it means to put one down somewhere.
import json { Json }
import ./chores { Chore }
import ./floor { Floor, Point }
import ./lamb { EweId, LambId, Place }
import ./measures { arms_reach, bottle_margin, lamb_face, lamb_middle, sheaf_place_radius }
import ./pens { PenId, pen_count }
import ./shed { Shed }

pub type Piece = lamb(LambId) | ewe(EweId) | bedding(EweId) | bottle
pub Piece is Json

// What comes of letting a piece go. The player is told of a miss, but not of putting it back.
pub type Drop = chore(Chore) | put_back | missed

// This is in pixels and not the floor's units, since a hand slips as far in any size of window.
const widest_slip = 10.0

// `pixels_moved` is how far the pointer is from where it was pressed.
pub fn drop(shed: Shed, floor: Floor, piece: Piece, at: Point, pixels_moved: F64) -> Drop {
  has_slipped = piece is :bedding(_) | :bottle and pixels_moved <= widest_slip
  if has_slipped or is_over_its_place(shed, floor, piece, at) { return :put_back }
  if chore_at(shed, floor, piece, at) is some(chore) { :chore(chore) } else { :missed }
}

fn chore_at(shed: Shed, floor: Floor, piece: Piece, at: Point) -> Chore? {
  if not floor.has(at) { return none }
  match piece {
    :lamb(lamb) => :carry(lamb, try place_at(shed, floor, at))
    :ewe(ewe) => if pen_at(floor, at) is some(pen) { :pen(ewe, pen) } else { :turn_out(ewe) }
    :bedding(ewe) => :rub(try lamb_at(shed, floor, at), ewe)
    :bottle => :bottle(try lamb_at(shed, floor, at))
  }
}

// Whether this is bedding over its own sheaf, or a bottle over the shelf. A lamb may be in reach.
fn is_over_its_place(shed: Shed, floor: Floor, piece: Piece, at: Point) -> Bool {
  match piece {
    :bedding(ewe) => shed.pens.pen_of(ewe) is some(pen)
      and floor.bedding_spot(pen).distance(at) <= sheaf_place_radius
    :bottle => {
      (first, last) = (floor.bottle_spot(0), floor.bottle_spot(shed.bottles_at_dusk - 1))
      first.x - bottle_margin.left <= at.x <= last.x + bottle_margin.right
        and first.y - bottle_margin.above <= at.y <= first.y + bottle_margin.below
    }
    :lamb(_) | :ewe(_) => false
  }
}

fn pen_at(floor: Floor, at: Point) -> PenId? {
  for pen in 0..pen_count {
    if floor.pen(pen).has(at) { return pen }
  }

  none
}

fn place_at(shed: Shed, floor: Floor, at: Point) -> Place? {
  if floor.lamp().has(at) { return :lamp }
  :beside(try shed.ewe_ids().first_where(ewe => floor.bay_of(shed, :beside(ewe)).has(at)))
}

// The nearest lamb that's in reach. Its face counts too, since in a close row that's nearer the
// middle of the next lamb than its own.
fn lamb_at(shed: Shed, floor: Floor, at: Point) -> LambId? {
  in_reach = shed.lamb_ids()
    .filter(id => floor.lamb_spot(shed, id).plus(lamb_middle).distance(at) <= arms_reach)
  in_reach.min_by(id => {
    spot = floor.lamb_spot(shed, id)
    gap = min(spot.plus(lamb_middle).distance(at), spot.plus(lamb_face).distance(at))
    gap.to_int_clamped(0, 1000)
  })
}
