// What the night comes to by summer, when the bedding is long gone and the flock is out at grass.
import json { Json }
import ./ewe { Ewe }
import ./lamb { EweId, Lamb, LambId }
import ./shed { Shed }

// A lamb wants this many liters over the season. A ewe makes that for each lamb that she can feed.
pub const season_liters = 80

// A lamb whose belly was empty for this long in the night never quite catches up.
pub const setback_minutes = 45

const kilos_from_grass = 12
const liters_per_kilo = 4
const kilos_on_bottle = 21
const kilos_lost_to_setback = 5

pub type Outcome = thriving | set_back | thin | bottle_fed
pub Outcome is Json

pub data Grown is Json {
  birth_mother: EweId,
  raised_by: EweId?,
  liters: Int,
  outcome: Outcome,
  was_set_back: Bool,
  kilos: Int,
}

// Every lamb as it is in summer, in the order of their ids.
pub fn grown_lambs(shed: Shed) -> List<Grown> {
  claim result.size == shed.lambs.size
  claim every id, grown in result { grown.birth_mother == shed.births[id].mother }

  // No ewe raises a lamb whose own smell she'd refuse, or gives more milk than she makes.
  claim every id, grown in result {
    if grown.raised_by is some(ewe) { shed.ewes[ewe].nose.accepts(shed.lambs[id].coat) }
  }

  claim every id, ewe in shed.ewes { liters_given(result, id) <= ewe.udder.feeds * season_liters }

  // A dry ewe raises no lamb, so no lamb is left with a ewe who has nothing for it.
  claim every grown in result {
    if grown.raised_by is some(ewe) { shed.ewes[ewe].udder.feeds > 0 }
  }

  // Each lamb is raised by the first ewe that it tries who will have it.
  claim every id, grown in result {
    is_first_choice(shed, result.map(other => other.raised_by)[..id], grown.raised_by)
  }

  // No stray joins a ewe who's full, or takes the bottle, while one who's willing is left with
  // room.
  claim every id in 0..result.size {
    crowds_only_if_it_must(shed, result.map(grown => grown.raised_by), id)
  }

  // A ewe's lambs share her milk evenly, up to the 80 liters that each wants.
  claim every grown in result {
    grown.liters
      == if grown.raised_by is some(ewe) {
        even_share(shed.ewes[ewe].udder.feeds, result.count(other => other.raised_by == ewe))
      } else {
        0
      }
  }

  mothers = summer_mothers(shed)
  shares = List.filled_by(shed.ewes.size, ewe => {
    share(shed.ewes[ewe].udder.feeds, mothers.count(mother => mother == ewe))
  })

  var grown = List<Grown>()
  for id, mother in mothers {
    invariant every ewe, liters in shares {
      liters_given(grown, ewe) == liters * mothers[..id].count(other => other == ewe)
    }

    invariant every ewe in 0..shares.size {
      grown.count(other => other.raised_by == ewe) == mothers[..id].count(other => other == ewe)
    }

    grown.push(grow(shed, id, mother, if mother is some(ewe) { shares[ewe] } else { 0 }))
  }

  grown
}

spec fn even_share(feeds: Int, mouths: Int) -> Int {
  if mouths == 0 { 80 } else { min(80 * feeds / mouths, 80) }
}

spec fn liters_given(lambs: [Grown], ewe: Int) -> Int {
  lambs.sum(grown => if grown.raised_by == ewe { grown.liters } else { 0 })
}

// Who raises each lamb. Those beside a willing ewe stay with her, and then the strays choose,
// oldest first.
fn summer_mothers(shed: Shed) -> List<EweId?> {
  claim result.size == shed.lambs.size
  claim every id, mother in result { is_first_choice(shed, result[..id], mother) }
  claim every id in 0..result.size { crowds_only_if_it_must(shed, result, id) }

  var room = List.filled_by(shed.ewes.size, ewe => {
    shed.ewes[ewe].udder.feeds - shed.lambs.count(lamb => host(shed, lamb) == ewe)
  })

  var mothers = List<EweId?>()
  for id, lamb in shed.lambs {
    invariant mothers.size == id and room.size == shed.ewes.size
    invariant every ewe, left in room { left == room_left(shed, mothers, ewe) }

    // Each choice was right when it was made, and a later one doesn't change what it went by.
    invariant every at, mother in mothers { is_first_choice(shed, mothers[..at], mother) }

    // A ewe's room only ever shrinks.
    invariant every at in 0..id {
      every ewe, left in room { left <= room_left(shed, mothers[..at], ewe) }
    }

    if host(shed, lamb) is some(ewe) {
      mothers.push(ewe)
    } else {
      mother = strays_choice(shed, lamb, room)
      if mother is some(ewe) { room[ewe] -= 1 }
      mothers.push(mother)
    }
  }

  mothers
}

// The ewe that it's beside, if she's willing.
fn host(shed: Shed, lamb: Lamb) -> EweId? {
  if lamb.place is :beside(ewe) and would_raise(shed, ewe, lamb) { ewe } else { none }
}

fn strays_choice(shed: Shed, lamb: Lamb, room: [Int]) -> EweId? {
  require room.size == shed.ewes.size
  claim if result is none {
    every id, ewe in shed.ewes {
      not will_have(ewe, lamb) or (needs_room(shed, lamb) and room[id] <= 0)
    }
  }

  claim if result is some(chosen) {
    chosen < shed.ewes.size
      and will_have(shed.ewes[chosen], lamb)
      and if needs_room(shed, lamb) { room[chosen] > 0 }
  }

  // A ewe who has room comes before one who's full, and its birth mother before the others.
  claim if result is some(chosen) {
    every id, ewe in shed.ewes {
      if will_have(ewe, lamb) {
        if (room[chosen] > 0) == (room[id] > 0) {
          order(lamb, chosen) <= order(lamb, id)
        } else {
          room[chosen] > 0
        }
      }
    }
  }

  willing = ([lamb.birth_mother] + shed.ewe_ids()).filter(ewe => would_raise(shed, ewe, lamb))
  with_room = willing.first_where(ewe => room[ewe] > 0)
  if shed.is_own_flock and lamb.place == :lamp { with_room } else { with_room else willing.first() }
}

pub fn would_raise(shed: Shed, ewe: EweId, lamb: Lamb) -> Bool {
  shed.ewes[ewe].udder.feeds > 0 and shed.ewes[ewe].would_keep(lamb)
}

// Below, `older` says who raises each lamb that's older than the one that's choosing. A lamb is
// only left to the bottle if no ewe in milk will have it, or it needs room and none of those has
// any.
spec fn is_first_choice(shed: Shed, older: [EweId?], choice: EweId?) -> Bool {
  require older.size < shed.lambs.size

  lamb = shed.lambs[older.size]
  chosen = choice else return every id in 0..shed.ewes.size { not is_open(shed, older, id) }
  chosen < shed.ewes.size and is_open(shed, older, chosen) and every id, ewe in shed.ewes {
    if will_have(ewe, lamb) { turn(shed, older, chosen) <= turn(shed, older, id) }
  }
}

spec fn is_open(shed: Shed, older: [EweId?], ewe: Int) -> Bool {
  require older.size < shed.lambs.size and 0 <= ewe < shed.ewes.size

  lamb = shed.lambs[older.size]
  will_have(shed.ewes[ewe], lamb) and if needs_room(shed, lamb) { room_left(shed, older, ewe) > 0 }
}

// On a flock's night, a lamb under the lamp takes the bottle rather than a full ewe.
spec fn needs_room(shed: Shed, lamb: Lamb) -> Bool { shed.is_own_flock and lamb.place == :lamp }

// A lamb tries the ewes from the lowest turn to the highest: the one that it's beside, then those
// who have room, and then those who are full.
spec fn turn(shed: Shed, older: [EweId?], ewe: EweId) -> Int {
  require older.size < shed.lambs.size and ewe < shed.ewes.size

  lamb = shed.lambs[older.size]
  if lamb.place == :beside(ewe) { return 0 }
  order(lamb, ewe) + if room_left(shed, older, ewe) > 0 { 0 } else { 2 + shed.ewes.size }
}

spec fn order(lamb: Lamb, ewe: Int) -> Int {
  if lamb.birth_mother == ewe { 1 } else { 2 + ewe }
}

// So far she has the older lambs that she'll raise, and any of the rest that stay with her.
spec fn room_left(shed: Shed, older: [EweId?], ewe: Int) -> Int {
  require older.size <= shed.lambs.size and 0 <= ewe < shed.ewes.size

  staying = shed.lambs[older.size..].count(lamb => stays_with(shed, lamb, ewe))
  shed.ewes[ewe].udder.feeds - older.count(mother => mother == ewe) - staying
}

spec fn crowds_only_if_it_must(shed: Shed, mothers: [EweId?], id: Int) -> Bool {
  require 0 <= id < mothers.size == shed.lambs.size

  lamb = shed.lambs[id]
  has_a_place = mothers[id] is some(chosen)
    and (stays_with(shed, lamb, chosen)
      or (chosen < shed.ewes.size and room_left(shed, mothers[..id], chosen) > 0))
  has_a_place or every other, ewe in shed.ewes {
    if will_have(ewe, lamb) { mothers.count(mother => mother == other) >= ewe.udder.feeds }
  }
}

spec fn stays_with(shed: Shed, lamb: Lamb, ewe: Int) -> Bool {
  lamb.place is :beside(at) and at == ewe and at < shed.ewes.size and will_have(shed.ewes[at], lamb)
}

// The claims use this and not `would_raise`, so that a slip there can't change them too.
spec fn will_have(ewe: Ewe, lamb: Lamb) -> Bool {
  ewe.udder.feeds > 0 and ewe.nose.accepts(lamb.coat)
}

// Her lambs share her milk evenly, and none takes more than it wants.
fn share(feeds: Size, mouths: Size) -> Size {
  claim result * mouths <= feeds * season_liters
  claim (result == season_liters) == (mouths <= feeds)
  claim result == even_share(feeds, mouths)

  if mouths <= feeds { season_liters } else { feeds * season_liters / mouths }
}

fn grow(shed: Shed, id: LambId, raised_by: EweId?, liters: Int) -> Grown {
  lamb = shed.lambs[id]
  was_set_back = lamb.empty_minutes >= setback_minutes
  outcome = outcome_of(raised_by is not none, liters == season_liters, was_set_back)
  fed = if raised_by is none {
    kilos_on_bottle
  } else {
    kilos_from_grass + liters / liters_per_kilo
  }

  kilos = if was_set_back { fed - kilos_lost_to_setback } else { fed }
  Grown { birth_mother: lamb.birth_mother, raised_by, liters, outcome, was_set_back, kilos }
}

table outcome_of(has_mother: Bool, has_enough: Bool, was_set_back: Bool) -> Outcome {
  false | _     | _     => :bottle_fed
  true  | false | _     => :thin
  true  | true  | true  => :set_back
  true  | true  | false => :thriving
}

pub fn thriving_count(lambs: [Grown]) -> Int { lambs.count(grown => grown.outcome == :thriving) }

pub fn Grown.is_fostered(self) -> Bool { @raised_by is some(ewe) and ewe != @birth_mother }

// About half the lambs thrive with no help at all, so the first star asks for a good deal more.
pub fn stars(thriving: Int, lambs: Int) -> Int {
  [70, 85, 100].count(percent => thriving * 100 >= lambs * percent)
}
