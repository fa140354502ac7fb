// When a lamb in the open straw wanders off, and who it goes to.
import random
import ./lamb { EweId, Lamb, LambId }
import ./shed { Shed }

// Ewes lie in the order of their ids, and a lamb strays at most this many places along.
const furthest_stray = 3
const curious_minutes = 45

// Each lamb has dice of its own in each minute, so that moving one doesn't change another's luck.
// For that, this only has to cover the thirty lambs of the largest flock. But any other number
// would make saved nights go differently.
const streams_a_minute = 100

// The ewe that this lamb wanders to in this minute, if it does. The same night always goes the same
// way until the shepherd steps in.
pub fn destination(shed: Shed, id: LambId) -> EweId? {
  // No lamb leaves the lamp, or gets into a pen or out of one, by itself.
  claim if result is some(to) {
    shed.lambs[id].place is :beside(ewe) and not shed.pens.holds(ewe) and not shed.pens.holds(to)
  }

  lamb = shed.lambs[id]
  :beside(from) = lamb.place else return none
  chance = restlessness(lamb, shed.minute)
  if chance == 0 or shed.pens.holds(from) { return none }

  var dice = random.stream(shed.seed, shed.minute * streams_a_minute + id)
  if dice.below(100) >= chance { return none }

  // A lamb that has been turned away may find its way back to a ewe that calls to it.
  others = open_ewes(shed).filter(ewe => ewe != from)
  calling = others.filter(ewe => shed.ewes[ewe].accepts(lamb))
  if not calling.is_empty() and dice.chance(0.5) { return dice.choice(calling) }
  dice.choice(others.filter(ewe => (ewe - from).abs() <= furthest_stray))
}

// The chance in a hundred that it wanders off in a minute.
fn restlessness(lamb: Lamb, minute: Int) -> Int {
  match lamb.activity {
    :licked | :sucking => 0
    :waiting => 12
    :nudged => 6
    :rooting => if lamb.is_hungry() { 4 } else { 0 }
    :resting => if minute - lamb.born_at < curious_minutes { 2 } else { 0 }
  }
}

fn open_ewes(shed: Shed) -> List<EweId> { shed.ewe_ids().filter(ewe => not shed.pens.holds(ewe)) }
