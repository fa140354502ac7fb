// The advice on a flock's night. She keeps to her routine until the last half hour. A crowd costs a
// ewe some of next year's milk, so from then on she'll have none, and start none.
import ./foresight
import ./lamb { LambId, Place }
import ./routine
import ./shed { Shed }
import ./tips { Tip }

// That's time to carry every lamb of the largest flock to the lamp, one a minute.
const closing_minutes = 30

pub fn tip(shed: Shed) -> Tip? {
  if shed.dawn - shed.minute > closing_minutes { return routine.tip(shed) }
  if one_too_many(shed) is some(lamb) { return :set_aside(lamb) }
  routine.tips_by_urgency(shed).first_where(tip => leaves_no_crowd(shed, tip))
}

fn leaves_no_crowd(shed: Shed, tip: Tip) -> Bool {
  var after = copy shed
  if tip.chore(shed) is some(chore) { _ = after.attempt(chore) }
  one_too_many(after) is none
}

// A lamb in the straw that would end up in a crowd, if the rest of the night were left alone. A
// stray goes before one that's with its ewe, and a younger lamb before an older.
fn one_too_many(shed: Shed) -> LambId? {
  grown = foresight.if_left_alone(shed)
  crowded =
    shed.lamb_ids().filter(id => grown[id].outcome == :thin and shed.lambs[id].place != :lamp)
  crowded.min_by(
    id => (shed.lambs[id].place == grown[id].raised_by.map(ewe => Place.beside(ewe)), -id)
  )
}
