// A lamb: its record, its smell and its belly.
import json { Json }
import ./scent { Percent, Scent, a_weaker_mix_is_nearer, is_mix }
import ./udder

pub const full_belly = 240
pub const bedding_minutes = 80

const belly_at_birth = 120
const peckish_belly = 190
const hungry_belly = 60
const appetite_under_lamp = 2

// Bedding hides a lamb's own smell completely at first, and fades over this many of its minutes.
const fading_minutes = 50

pub type Belly = Int where 0 <= it <= full_belly

// Ewes and lambs are known by their positions in the shed's lists.
pub type EweId = Size
pub type LambId = Size

pub type Place = beside(EweId) | lamp
pub Place is Json

pub type Activity = resting | waiting | licked | sucking | rooting | nudged

pub data Bedding { scent: Scent, minutes_left: Int } where 0 < minutes_left <= bedding_minutes

pub type Lamb {
  pub readonly name: Text,
  pub readonly birth_mother: EweId,
  pub readonly born_at: Int,
  pub readonly place: Place,
  pub readonly activity: Activity = :waiting,

  // Its own smell, which is all that's left once any bedding has worn off.
  pub readonly coat: Scent,
  pub readonly bedding: Bedding? = none,

  // Whether its latest feed left that smell as it was, since the ewe would have refused the new
  // one.
  pub readonly is_smell_held: Bool = false,

  pub readonly belly: Belly = belly_at_birth,
  pub readonly suckled: Int = 0,
  pub readonly empty_minutes: Int = 0,
}
  claim every method { @birth_mother == old @birth_mother }

pub fn Lamb.new(name: Str, birth_mother: EweId, born_at: Int, coat: Scent) -> Lamb {
  Lamb { name, birth_mother, born_at, coat, place: :beside(birth_mother) }
}

// What a ewe would smell on it now.
pub fn Lamb.scent(self) -> Scent {
  claim if @bedding is none { result == @coat }

  // It smells only of the bedding until that has 50 minutes left, and then 2% less so each minute.
  claim if @bedding is some(straw) {
    if straw.minutes_left >= 50 {
      result == straw.scent
    } else {
      is_mix(result, @coat, straw.scent, 2 * straw.minutes_left)
    }
  }

  bedding = @bedding else return @coat
  @coat.toward(bedding.scent, bedding.share())
}

fn Bedding.share(self) -> Percent { min(@minutes_left * 100 / fading_minutes, 100) }

pub fn Lamb.is_hungry(self) -> Bool { @belly <= hungry_belly }

// Once it has begun a feed, it goes on until it's nearly full.
pub fn Lamb.wants_milk(self) -> Bool {
  @belly <= peckish_belly or (@activity == :sucking and @belly < full_belly - 2 * udder.appetite)
}

pub fn Lamb.go_to(edit self, place: Place) {
  @place = place
  @activity = :resting
}

pub fn Lamb.set_activity(edit self, activity: Activity) { @activity = activity }

pub fn Lamb.rub_with(edit self, scent: Scent) {
  claim @scent() == scent and @coat == old @coat
  claim @bedding?.minutes_left == 80

  @bedding = Bedding { scent, minutes_left: bedding_minutes }
  @activity = :resting
}

pub fn Lamb.take_on(edit self, scent: Scent, share: Percent) { @coat = @coat.toward(scent, share) }

pub fn Lamb.set_smell_held(edit self, is_held: Bool) { @is_smell_held = is_held }

pub fn Lamb.suck(edit self, milk: Size) {
  require milk <= full_belly - @belly

  @belly += milk
  @suckled += milk
}

// A bottle fills it up, and does nothing for its smell.
pub fn Lamb.drink_bottle(edit self) { @belly = full_belly }

pub fn Lamb.live_a_minute(edit self) {
  // Bedding wears off a minute at a time, and leaves nothing on the lamb's own smell.
  claim @bedding == (old self).faded().bedding and @coat == old @coat

  // Fading never makes a lamb smell less like itself.
  claim @scent().gap_squared(@coat) <= (old self).scent().gap_squared(@coat)

  used = if @place == :lamp { appetite_under_lamp } else { udder.appetite }
  if @belly < used { @empty_minutes += 1 }
  @belly = max(@belly - used, 0)

  bedding = @bedding else return
  @bedding = if bedding.minutes_left > 1 {
    Bedding { ..bedding, minutes_left: bedding.minutes_left - 1 }
  } else {
    none
  }

  proof a_weaker_mix_is_nearer(@coat, bedding.scent, @bedding?.share() else 0, bedding.share())
}

// The same lamb, with its bedding a minute older.
pub spec fn Lamb.faded(self) -> Lamb {
  straw = @bedding else return self
  if straw.minutes_left == 1 { return Lamb { ..self, bedding: none } }
  Lamb { ..self, bedding: Bedding { scent: straw.scent, minutes_left: straw.minutes_left - 1 } }
}
