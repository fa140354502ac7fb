// Pairs each lamb with a ewe who has the milk for it. It's only used for advice, so it needn't find
// the best pairs, but it shouldn't change its mind halfway through an adoption.
import ./lamb { EweId, LambId }
import ./reception
import ./shed { Shed }

// How far along a pair already is. Those that come first are matched first.
type Bond = rubbed | known | drifted | in_window | stranger

data Pair { lamb: LambId, ewe: EweId, bond: Bond, is_together: Bool, gap: Int }

// The ewe that each lamb should end up with, or none if no ewe has room for it yet.
pub fn homes(shed: Shed) -> List<EweId?> {
  var room = shed.ewe_ids().map(ewe => shed.ewes[ewe].udder.feeds - shed.unborn(ewe))
  var found: List<EweId?> = List.filled(shed.lambs.size, none)

  // Among the lambs that a ewe already keeps, the oldest stay, since they get her milk first.
  for id, lamb in shed.lambs {
    :beside(ewe) = lamb.place else continue
    if room[ewe] > 0 and shed.ewes[ewe].would_keep(lamb) and shed.ewes[ewe].accepts(lamb) {
      found[id] = ewe
      room[ewe] -= 1
    }
  }

  unplaced = shed.lamb_ids().filter(id => found[id] is none)
  candidates = pairs(shed, unplaced, shed.mothers().filter(ewe => room[ewe] > 0))
  var ranked = candidates.sorted_by(pair => (Int(pair.bond), not pair.is_together, pair.gap))
  if is_short_of_milk(shed) { ranked.sort_by(pair => turn(shed, pair, candidates)) }
  for pair in ranked {
    if found[pair.lamb] is none and room[pair.ewe] > 0 {
      found[pair.lamb] = pair.ewe
      room[pair.ewe] -= 1
    }
  }

  found
}

// Whether this is a flock's night with more lambs, born or not, than its ewes can feed.
pub fn is_short_of_milk(shed: Shed) -> Bool {
  shed.is_own_flock and shed.births.size > shed.ewes.sum(ewe => Int(ewe.udder.feeds))
}

// When milk is short, lambs wait for a place in order of birth. A ewe's newborn needn't, and nor
// need a lamb that she already accepts, unless an older one is beside her waiting to be licked.
fn turn(shed: Shed, pair: Pair, candidates: [Pair]) -> Int {
  goes_first = match pair.bond {
    :rubbed => true
    :known => not candidates.any(other => {
      other.ewe == pair.ewe
        and other.lamb < pair.lamb
        and other.is_together
        and other.bond == :in_window
    })
    :in_window => shed.lambs[pair.lamb].birth_mother == pair.ewe
    :drifted | :stranger => false
  }

  if goes_first { 0 } else { 1 + pair.lamb }
}

fn pairs(shed: Shed, lambs: [LambId], ewes: [EweId]) -> List<Pair> {
  lambs.flat_map(lamb => ewes.map(ewe => Pair {
    lamb,
    ewe,
    bond: bond_between(shed, lamb, ewe),
    is_together: shed.lambs[lamb].place == :beside(ewe),
    gap: shed.lambs[lamb].coat.gap_squared(shed.ewes[ewe].scent),
  }))
}

fn bond_between(shed: Shed, id: LambId, ewe_id: EweId) -> Bond {
  (lamb, ewe) = (shed.lambs[id], shed.ewes[ewe_id])
  if lamb.bedding?.scent == ewe.scent { return :rubbed }
  if ewe.would_keep(lamb) { return :known }

  // Milk under bedding, or another ewe's, can take a licked stranger out of the circle that she
  // learned. One rub mends that, where starting again with another lamb could take until dawn.
  if ewe.licked.has(id) { return :drifted }
  if reception.can_learn(shed, ewe_id, id) { :in_window } else { :stranger }
}
