// What's saved of a night that's under way. The same deal and the same moves always lead to the
// same shed, so those are all that it takes to bring one back.
import json { Json }
import ./chores { Chore, Snag }
import ./nights { Night }
import ./shed { Shed }
import ./spring { Spring }

// `flock` is one year's night of a flock, and not the whole of it. Saved nights use these names.
pub type Deal = single(night: Night, seed: Int) | flock(Spring)
pub Deal is Json

pub fn Deal.begin(self) -> Shed {
  match self {
    :single(night, seed) => night.begin(seed)
    :flock(dealt) => dealt.begin()
  }
}

pub fn Deal.title(self) -> Text {
  match self {
    :single(night, _) => night.title
    :flock(dealt) => "Your flock, year {dealt.year}"
  }
}

pub data Move is Json { minute: Int, chore: Chore }

pub data Journal { deal: Deal, minute: Int, moves: List<Move> }

pub Journal is Json {
  is_saved = true
  version = 2
  fn upgrade(take old: JournalV1) -> Journal {
    Journal { deal: :single(old.night, old.seed), minute: old.minute, moves: old.moves }
  }
}

// This is from when there were only single nights.
data JournalV1 { night: Night, seed: Int, minute: Int, moves: List<Move> }
pub JournalV1 is Json

// None if the night can't have gone that way, as when the saved text was written by hand.
pub fn Journal.replay(self) -> Shed? {
  var shed = @deal.begin()
  for move in @moves {
    if not run_to(edit shed, move.minute) or not names_animals_in(shed, move.chore) { return none }
    if shed.attempt(move.chore) is some(snag) and not is_needless(move.chore, snag) { return none }
  }

  if run_to(edit shed, @minute) { shed } else { none }
}

// A night may have been saved under older rules, by which a lamb wandered off or went hungry.
fn is_needless(chore: Chore, snag: Snag) -> Bool {
  (chore, snag) is (:carry(_, _), :already_there) | (:bottle(_), :not_hungry(_))
}

// Returns false if that minute is already past, or is after dawn.
fn run_to(edit shed: Shed, minute: Int) -> Bool {
  while shed.minute < min(minute, shed.dawn) { shed.tick() }
  shed.minute == minute
}

fn names_animals_in(shed: Shed, chore: Chore) -> Bool {
  (lambs, ewes) = (shed.lambs.size, shed.ewes.size)
  match chore {
    :carry(lamb, :beside(ewe)) | :rub(lamb, ewe) => lamb < lambs and ewe < ewes
    :carry(lamb, :lamp) | :bottle(lamb) => lamb < lambs
    :pen(ewe, _) | :turn_out(ewe) | :fill_bottle(ewe) => ewe < ewes
  }
}
