// The night behind the title, which the old shepherd works by herself. Her routine wins it, and
// looking ahead in each of its minutes would hold up the page.
import ./nights { Night }
import ./routine
import ./shed { Shed }

const seed = 7

// This is in the night's busiest hour.
const opening_minute = 130

pub fn begin() -> Shed {
  var shed = Night.rush.begin(seed)
  while shed.minute < opening_minute { play_a_minute(edit shed) }
  shed
}

// She makes at most one move in it.
pub fn play_a_minute(edit shed: Shed) {
  if routine.tip(shed)?.chore(shed) is some(chore) { _ = shed.attempt(chore) }
  shed.tick()
}
