// A lamb and a ewe who might raise it, and how good a match they are.
import ./lamb { EweId, LambId }
import ./reception
import ./shed { Shed }

// How far along a pair already is, from the furthest to the least.
pub type Bond = rubbed | known | drifted | in_window | stranger

pub data Pair { lamb: LambId, ewe: EweId, bond: Bond, is_together: Bool, gap: Int }

// The best match has the lowest rank.
pub fn Pair.rank(self) -> (Int, Bool, Int) { (Int(@bond), not @is_together, @gap) }

pub fn between(shed: Shed, lambs: [LambId], ewes: [EweId]) -> List<Pair> {
  lambs.flat_map(lamb => ewes.map(ewe => Pair {
    lamb,
    ewe,
    bond: bond_between(shed, lamb, ewe),
    is_together: shed.lambs[lamb].place == :beside(ewe),
    gap: shed.lambs[lamb].coat.gap_squared(shed.ewes[ewe].scent),
  }))
}

fn bond_between(shed: Shed, id: LambId, ewe_id: EweId) -> Bond {
  (lamb, ewe) = (shed.lambs[id], shed.ewes[ewe_id])
  if lamb.bedding?.scent == ewe.scent { return :rubbed }
  if ewe.would_keep(lamb) { return :known }

  // Milk under bedding, or another ewe's, can take a licked stranger out of the circle that she
  // learned. One rub mends that, where starting again with another lamb could take until dawn.
  if ewe.licked.has(id) { return :drifted }
  if reception.can_learn(shed, ewe_id, id) { :in_window } else { :stranger }
}
