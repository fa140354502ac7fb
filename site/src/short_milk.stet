// What the advice does when a flock has more lambs than milk. Lambs with no ewe wait in order of
// birth, and each place that opens is offered to the oldest. Bottles are kept for as many of the
// oldest as there are places to come. The rest are extras, who go under the lamp once that's sure.
import ./lamb { EweId, LambId }
import ./pairs { Pair }
import ./shed { Shed }

// How things look for the lambs that no ewe has room for yet.
pub type Outlook =
  | nobody_waits
  | places_for_all
  | likely_extras(List<LambId>)
  | sure_extras(List<LambId>)

// Whether this is a flock's night with more lambs, born or not, than its ewes can feed. A single
// night always has just enough milk.
pub fn is_short(shed: Shed) -> Bool {
  shed.is_own_flock and shed.births.size > shed.ewes.sum(ewe => Int(ewe.udder.feeds))
}

// These pairs, in the order that their places are offered: those that needn't wait, and then the
// queue, by the lamb's age. A lamb that has a choice of ewes tries its best match first.
pub fn in_turn(shed: Shed, candidates: [Pair]) -> List<Pair> {
  var ahead = List<Pair>(), queue = List<Pair>()
  for pair in candidates {
    if skips_the_queue(shed, pair, candidates) { ahead.push(pair) } else { queue.push(pair) }
  }

  ahead.sorted_by(pair => pair.rank()) + queue.sorted_by(pair => (pair.lamb, pair.rank()))
}

// A ewe's newborn needn't wait, and nor need a lamb in her bedding. One that she already accepts
// needn't either, unless an older one is beside her waiting to be licked.
fn skips_the_queue(shed: Shed, pair: Pair, candidates: [Pair]) -> Bool {
  match pair.bond {
    :rubbed => true
    :known => not candidates.any(other => {
      other.ewe == pair.ewe
        and other.lamb < pair.lamb
        and other.is_together
        and other.bond == :in_window
    })
    :in_window => shed.lambs[pair.lamb].birth_mother == pair.ewe
    :drifted | :stranger => false
  }
}

// `homes` is from `matching.homes`. While a ewe with milk to spare is due, she may lick any lamb
// that wanders to her, so the extras aren't sure until there's no such ewe.
pub fn outlook(shed: Shed, homes: [EweId?]) -> Outlook {
  if not homes.has(none) { return :nobody_waits }
  if not shed.is_own_flock { return :places_for_all }
  waiting = shed.lamb_ids().filter(id => homes[id] is none)
  places = places_to_come(shed)
  if places == 0 { return :sure_extras(waiting) }
  if is_short(shed) and waiting.size > places {
    :likely_extras(waiting[places..])
  } else {
    :places_for_all
  }
}

// How many lambs the ewes who are still due can feed, beyond their own.
fn places_to_come(shed: Shed) -> Int {
  shed.ewes_due().sum(ewe => max(shed.ewes[ewe].udder.feeds - shed.unborn(ewe), 0))
}

pub fn Outlook.may_have_a_bottle(self, lamb: LambId) -> Bool {
  match self {
    :nobody_waits | :places_for_all => true
    :likely_extras(extras) | :sure_extras(extras) => not extras.has(lamb)
  }
}

// The lambs that belong under the lamp until dawn.
pub fn Outlook.lambs_for_the_lamp(self) -> List<LambId> {
  if self is :sure_extras(extras) { extras } else { [] }
}
