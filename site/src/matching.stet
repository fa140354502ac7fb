// Pairs each lamb with a ewe who has the milk for it. It's only used for advice, so it needn't find
// the best pairs, but it shouldn't change its mind halfway through an adoption.
import ./lamb { EweId, LambId }
import ./reception
import ./shed { Shed }

// How far along a pair already is. Those that come first are matched first.
type Bond = settled | rubbed | known | drifted | in_window | stranger

data Pair { lamb: LambId, ewe: EweId, bond: Bond, is_together: Bool, gap: Int }

// The ewe that each lamb should end up with, or none if no ewe has room for it yet.
pub fn homes(shed: Shed) -> List<EweId?> {
  var room = shed.ewe_ids().map(ewe => shed.ewes[ewe].udder.feeds - shed.unborn(ewe))
  var found: List<EweId?> = List.filled(shed.lambs.size, none)
  for pair in pairs(shed).sorted_by(pair => (Int(pair.bond), not pair.is_together, pair.gap)) {
    if found[pair.lamb] is none and room[pair.ewe] > 0 {
      found[pair.lamb] = pair.ewe
      room[pair.ewe] -= 1
    }
  }

  found
}

fn pairs(shed: Shed) -> List<Pair> {
  var found = List<Pair>()
  for id, lamb in shed.lambs {
    for ewe in shed.mothers() {
      bond = bond_between(shed, id, ewe)

      // Among the lambs that she already keeps, the oldest stay, since they get her milk first.
      gap = if bond == :settled { 0 } else { lamb.coat.gap_squared(shed.ewes[ewe].scent) }
      found.push(Pair { lamb: id, ewe, bond, is_together: lamb.place == :beside(ewe), gap })
    }
  }

  found
}

fn bond_between(shed: Shed, id: LambId, ewe_id: EweId) -> Bond {
  (lamb, ewe) = (shed.lambs[id], shed.ewes[ewe_id])
  is_together = lamb.place == :beside(ewe_id)
  if is_together and ewe.would_keep(lamb) and ewe.accepts(lamb) { return :settled }
  if lamb.bedding?.scent == ewe.scent { return :rubbed }
  if ewe.would_keep(lamb) { return :known }

  // Milk under bedding, or another ewe's, can take a licked stranger out of the circle that she
  // learned. One rub mends that, where starting again with another lamb could take until dawn.
  if ewe.licked.has(id) { return :drifted }
  if reception.can_learn(shed, ewe_id, id) { :in_window } else { :stranger }
}
