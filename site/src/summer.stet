// What the night comes to by summer, when the bedding is long gone and the flock is out at grass.
import ./ewe { Ewe }
import ./lamb { EweId, Lamb, LambId }
import ./shed { Shed }

// A lamb wants this many liters over the season. A ewe makes that for each lamb that she can feed.
pub const season_liters = 80

// A lamb whose belly was empty for this long in the night never quite catches up.
pub const setback_minutes = 45

const kilos_from_grass = 12
const liters_per_kilo = 4
const kilos_on_bottle = 21
const kilos_lost_to_setback = 5

pub type Outcome = thriving | set_back | thin | bottle_fed

pub data Grown { birth_mother: EweId, raised_by: EweId?, liters: Int, outcome: Outcome, kilos: Int }

// Every lamb as it is in summer, in the order of their ids.
pub fn flock(shed: Shed) -> List<Grown> {
  claim result.size == shed.lambs.size
  claim every id, grown in result { grown.birth_mother == shed.births[id].mother }

  // No ewe raises a lamb whose own smell she'd refuse, or gives more milk than she makes.
  claim every id, grown in result {
    if grown.raised_by is some(ewe) { shed.ewes[ewe].nose.accepts(shed.lambs[id].coat) }
  }

  claim every id, ewe in shed.ewes { liters_given(result, id) <= ewe.udder.feeds * season_liters }

  // A dry ewe raises no lamb, so no lamb is left with a ewe who has nothing for it.
  claim every grown in result {
    if grown.raised_by is some(ewe) { shed.ewes[ewe].udder.feeds > 0 }
  }

  // Each lamb is raised by the first ewe that it tries who will have it.
  claim every id, grown in result { is_first_willing(shed.ewes, shed.lambs[id], grown.raised_by) }

  // No stray joins a ewe who's full while another who's willing is left with room.
  claim every id in 0..result.size {
    crowds_only_if_it_must(shed, result.map(grown => grown.raised_by), id)
  }

  // A ewe's lambs share her milk evenly, up to the 80 liters that each wants.
  claim every grown in result {
    grown.liters
      == if grown.raised_by is some(ewe) {
        even_share(shed.ewes[ewe].udder.feeds, result.count(other => other.raised_by == ewe))
      } else {
        0
      }
  }

  mothers = List.filled_by(shed.lambs.size, id => summer_mother(shed, id))
  shares = List.filled_by(shed.ewes.size, ewe => {
    share(shed.ewes[ewe].udder.feeds, mothers.count(mother => mother == ewe))
  })

  var grown = List<Grown>()
  for id, mother in mothers {
    invariant every ewe, liters in shares {
      liters_given(grown, ewe) == liters * mothers[..id].count(other => other == ewe)
    }

    invariant every ewe in 0..shares.size {
      grown.count(other => other.raised_by == ewe) == mothers[..id].count(other => other == ewe)
    }

    grown.push(grow(shed, id, mother, if mother is some(ewe) { shares[ewe] } else { 0 }))
  }

  grown
}

spec fn even_share(feeds: Int, mouths: Int) -> Int {
  if mouths == 0 { 80 } else { min(80 * feeds / mouths, 80) }
}

spec fn liters_given(flock: [Grown], ewe: Int) -> Int {
  flock.sum(grown => if grown.raised_by == ewe { grown.liters } else { 0 })
}

// A lamb tries the ewe that it was left with, then its birth mother, and then all the rest.
pub fn summer_mother(shed: Shed, id: LambId) -> EweId? {
  claim if result is some(ewe) {
    ewe < shed.ewes.size and will_have(shed.ewes[ewe], shed.lambs[id])
  }

  // It's only left to the bottle if no ewe in milk will have it.
  claim if result is none {
    every ewe in shed.ewes { not will_have(ewe, shed.lambs[id]) }
  }

  claim is_first_willing(shed.ewes, shed.lambs[id], result)

  lamb = shed.lambs[id]
  if lamb.place is :beside(ewe) and would_raise(shed, ewe, id) { return ewe }
  if would_raise(shed, lamb.birth_mother, id) { return lamb.birth_mother }
  for ewe in 0..shed.ewes.size {
    if would_raise(shed, ewe, id) { return ewe }
  }

  none
}

spec fn is_first_willing(ewes: [Ewe], lamb: Lamb, choice: EweId?) -> Bool {
  chosen = choice else return every ewe in ewes { not will_have(ewe, lamb) }
  chosen < ewes.size and will_have(ewes[chosen], lamb) and every id, ewe in ewes {
    if will_have(ewe, lamb) { turn(lamb, chosen) <= turn(lamb, id) }
  }
}

spec fn crowds_only_if_it_must(shed: Shed, mothers: [EweId?], id: Int) -> Bool {
  require 0 <= id < mothers.size == shed.lambs.size

  lamb = shed.lambs[id]
  chosen = mothers[id] else return true
  stays_with(shed, lamb, chosen)
    or had_room(shed, mothers, id, chosen)
    or every other, ewe in shed.ewes {
      if will_have(ewe, lamb) { mothers.count(mother => mother == other) >= ewe.udder.feeds }
    }
}

// When a stray comes to choose, a ewe has the older lambs that she'll raise, and any younger ones
// that stay with her.
spec fn had_room(shed: Shed, mothers: [EweId?], id: Int, ewe: Int) -> Bool {
  require 0 <= id <= mothers.size and id <= shed.lambs.size

  older = mothers[..id].count(mother => mother == ewe)
  younger = shed.lambs[id..].count(lamb => stays_with(shed, lamb, ewe))
  0 <= ewe < shed.ewes.size and older + younger < shed.ewes[ewe].udder.feeds
}

spec fn stays_with(shed: Shed, lamb: Lamb, ewe: Int) -> Bool {
  lamb.place is :beside(host)
    and host == ewe
    and host < shed.ewes.size
    and will_have(shed.ewes[host], lamb)
}

// A lamb tries the ewes from the lowest turn to the highest.
spec fn turn(lamb: Lamb, ewe: EweId) -> Int {
  if lamb.place == :beside(ewe) { 0 } else if lamb.birth_mother == ewe { 1 } else { 2 + ewe }
}

// The claims use this and not `would_raise`, so that a slip there can't change them too.
spec fn will_have(ewe: Ewe, lamb: Lamb) -> Bool {
  ewe.udder.feeds > 0 and ewe.nose.accepts(lamb.coat)
}

fn would_raise(shed: Shed, ewe: EweId, id: LambId) -> Bool {
  shed.ewes[ewe].udder.feeds > 0 and shed.ewes[ewe].would_keep(shed.lambs[id])
}

// Her lambs share her milk evenly, and none takes more than it wants.
fn share(feeds: Size, mouths: Size) -> Size {
  claim result * mouths <= feeds * season_liters
  claim (result == season_liters) == (mouths <= feeds)
  claim result == even_share(feeds, mouths)

  if mouths <= feeds { season_liters } else { feeds * season_liters / mouths }
}

fn grow(shed: Shed, id: LambId, raised_by: EweId?, liters: Int) -> Grown {
  lamb = shed.lambs[id]
  was_set_back = lamb.empty_minutes >= setback_minutes
  outcome = outcome_of(raised_by is not none, liters == season_liters, was_set_back)
  fed = if raised_by is none {
    kilos_on_bottle
  } else {
    kilos_from_grass + liters / liters_per_kilo
  }

  kilos = if was_set_back { fed - kilos_lost_to_setback } else { fed }
  Grown { birth_mother: lamb.birth_mother, raised_by, liters, outcome, kilos }
}

table outcome_of(has_mother: Bool, has_enough: Bool, was_set_back: Bool) -> Outcome {
  false | _     | _     => :bottle_fed
  true  | false | _     => :thin
  true  | true  | true  => :set_back
  true  | true  | false => :thriving
}

pub fn thriving_count(flock: [Grown]) -> Int { flock.count(grown => grown.outcome == :thriving) }

pub fn Grown.is_fostered(self) -> Bool { @raised_by is some(ewe) and ewe != @birth_mother }

// About half the lambs thrive with no help at all, so the first star asks for a good deal more.
pub fn stars(thriving: Int, lambs: Int) -> Int {
  [70, 85, 100].count(percent => thriving * 100 >= lambs * percent)
}
