// Pairs each lamb with a ewe who has the milk for it. It's only used for advice, so it needn't find
// the best pairs, but it shouldn't change its mind halfway through an adoption.
import ./lamb { EweId, LambId }
import ./pairs
import ./shed { Shed }
import ./short_milk

// The ewe that each lamb should end up with, or none if no ewe has room for it yet.
pub fn homes(shed: Shed) -> List<EweId?> {
  var room = shed.ewe_ids().map(ewe => shed.ewes[ewe].udder.feeds - shed.unborn(ewe))
  var found: List<EweId?> = List.filled(shed.lambs.size, none)

  // Among the lambs that a ewe already keeps, the oldest stay, since they get her milk first.
  for id, lamb in shed.lambs {
    :beside(ewe) = lamb.place else continue
    if room[ewe] > 0 and shed.ewes[ewe].would_keep(lamb) and shed.ewes[ewe].accepts(lamb) {
      found[id] = ewe
      room[ewe] -= 1
    }
  }

  unplaced = shed.lamb_ids().filter(id => found[id] is none)
  candidates = pairs.between(shed, unplaced, shed.mothers().filter(ewe => room[ewe] > 0))
  ranked = if short_milk.is_short(shed) {
    short_milk.in_turn(shed, candidates)
  } else {
    candidates.sorted_by(pair => pair.rank())
  }

  for pair in ranked {
    if found[pair.lamb] is none and room[pair.ewe] > 0 {
      found[pair.lamb] = pair.ewe
      room[pair.ewe] -= 1
    }
  }

  found
}
