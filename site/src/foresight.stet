// What the old shepherd sees when she plays the rest of the night in her head. A night always goes
// the same way for the same moves, so what she sees is just what would happen.
import ./routine
import ./shed { Shed }
import ./summer { Grown, setback_minutes }

// No minute needs nearly so many. It's here so that looking ahead is sure to end.
const most_chores_a_minute = 300

// The lambs in summer, if no more moves are made.
pub fn if_left_alone(shed: Shed) -> List<Grown> {
  var ahead = copy shed
  while not ahead.is_dawn() { ahead.tick() }
  summer.grown_lambs(ahead)
}

// The lambs in summer, if her routine is followed with every move that it calls for in each minute.
pub fn if_routine_is_followed(shed: Shed) -> List<Grown> {
  var ahead = copy shed
  while not ahead.is_dawn() {
    for _ in 0..most_chores_a_minute {
      chore = routine.tip(ahead)?.chore(ahead) else break
      _ = ahead.attempt(chore)
    }

    ahead.tick()
  }

  summer.grown_lambs(ahead)
}

// Whether, in that summer, every lamb thrives that hasn't been set back already.
pub fn is_all_well(shed: Shed, lambs: [Grown]) -> Bool {
  for id, grown in lambs {
    is_set_back = shed.lambs.get(id) is some(lamb) and lamb.empty_minutes >= setback_minutes
    if grown.outcome != if is_set_back { :set_back } else { :thriving } { return false }
  }

  true
}

// Whether every lamb that can still thrive will do so with no more help.
pub fn can_wait_for_dawn(shed: Shed) -> Bool { is_all_well(shed, if_left_alone(shed)) }
