// The advice on a single night. She plays on to dawn in her head, by her routine and by doing
// nothing more, and takes the better way. That way is still open after its first step, so a player
// who goes on following her ends no worse than by either.
import ./foresight
import ./routine
import ./shed { Shed }
import ./summer { Grown }
import ./tips { Tip }

pub fn tip(shed: Shed) -> Tip? {
  usual = routine.tip(shed)
  if usual is none and shed.lambs.size < shed.births.size { return none }
  by_routine = foresight.if_routine_is_followed(shed)
  if foresight.is_all_well(shed, by_routine) { return usual }
  left_alone = foresight.if_left_alone(shed)
  if worth(by_routine) > worth(left_alone) { return usual }
  if foresight.is_all_well(shed, left_alone) { return :leave_be }
  last_resort(shed, left_alone) else Tip.too_late
}

// One move that does better than `left_alone`, with no more moves after it.
fn last_resort(shed: Shed, left_alone: [Grown]) -> Tip? {
  var tips = routine.tips_by_urgency(shed)
  for id, lamb in shed.lambs {
    if left_alone[id].outcome == :thriving { continue }
    willing = shed.ewe_ids().filter(ewe => shed.ewes[ewe].accepts(lamb))
    tips.append(willing.map(ewe => Tip.reunite(id, ewe)) + [Tip.set_aside(id)])
  }

  tips.first_where(tip => {
    var after = copy shed
    is_done = tip.chore(shed) is some(chore) and after.attempt(chore) is none
    is_done and worth(foresight.if_left_alone(after)) > worth(left_alone)
  })
}

// Lambs that thrive come first, and then those that were set back but have milk enough.
fn worth(lambs: [Grown]) -> (Int, Int) {
  (summer.thriving_count(lambs), lambs.count(grown => grown.outcome == :set_back))
}
