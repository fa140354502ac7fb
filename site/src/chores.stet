// What the shepherd can do, and what can stand in the way.
import json { Json }
import ./lamb { EweId, LambId, Place }
import ./pens { PenId }
import ./shed { Shed }

pub type Chore =
  | carry(LambId, Place)
  | rub(LambId, EweId)
  | bottle(LambId)
  | pen(EweId, PenId)
  | turn_out(EweId)
  | fill_bottle(EweId)

pub Chore is Json

pub type Snag =
  | night_is_over
  | already_there
  | not_lambed(EweId)
  | not_penned(EweId)
  | straw_too_fresh(EweId, Int)
  | no_bottles
  | not_hungry(LambId)
  | pen_taken(EweId)
  | not_penned_to_milk(EweId)
  | bottles_full
  | too_little_milk(EweId)

// A bottle takes this many milliliters from a ewe.
pub const bottle_milk = 240

// A lamb with more than this in its belly won't take a bottle, so none is wasted by a second click.
const fullest_for_bottle = 160

pub fn snag(shed: Shed, chore: Chore) -> Snag? {
  if shed.is_dawn() { return :night_is_over }
  match chore {
    :carry(lamb, place) if shed.lambs[lamb].place == place => :already_there
    :rub(_, ewe) => bedding_snag(shed, ewe)
    :bottle(_) if shed.bottles == 0 => :no_bottles
    :bottle(lamb) if shed.lambs[lamb].belly > fullest_for_bottle => :not_hungry(lamb)
    :pen(ewe, pen) => pen_snag(shed, ewe, pen)
    :turn_out(ewe) if not shed.pens.holds(ewe) => :already_there
    :fill_bottle(ewe) => milking_snag(shed, ewe)
    else => none
  }
}

pub fn bedding_snag(shed: Shed, ewe: EweId) -> Snag? {
  if not shed.ewes[ewe].has_lambed() { return :not_lambed(ewe) }
  wait = shed.pens.wait_for_bedding(ewe, shed.minute) else return :not_penned(ewe)
  if wait > 0 { :straw_too_fresh(ewe, wait) } else { none }
}

fn milking_snag(shed: Shed, ewe: EweId) -> Snag? {
  if not shed.ewes[ewe].has_lambed() { return :not_lambed(ewe) }
  if not shed.pens.holds(ewe) { return :not_penned_to_milk(ewe) }
  if shed.bottles == shed.bottles_at_dusk { return :bottles_full }
  if shed.ewes[ewe].udder.stock() < bottle_milk { :too_little_milk(ewe) } else { none }
}

fn pen_snag(shed: Shed, ewe: EweId, pen: PenId) -> Snag? {
  occupant = try shed.pens.occupant(pen)
  if occupant == ewe { :already_there } else { :pen_taken(occupant) }
}
