// What an old hand would do next.
import ./flock_night_advice
import ./shed { Shed }
import ./single_night_advice
import ./tips { Tip }

// The most pressing thing, or none if all's well for now.
pub fn tip(shed: Shed) -> Tip? {
  if shed.is_own_flock { flock_night_advice.tip(shed) } else { single_night_advice.tip(shed) }
}
