// A ewe, and what she does with the lambs beside her.
import json { Json }
import ./lamb { Lamb, LambId, full_belly }
import ./nose { Memory, Nose, Temper }
import ./scent { Scent, is_mix }
import ./udder { Feeds, Udder }

pub const licking_minutes = 6

// Licking a lamb moves its smell this many percent of the way to hers.
const licking_share = 66

// A lamb sucks up to this much in a minute, and every 3 ml moves its smell one percent toward hers.
const mouthful = 12
const milk_per_percent = 3

pub type Face = white | black | brown | speckled
pub Face is Json

pub data Licking { lamb: LambId, minutes: Int }

pub data Ewe {
  name: Text,
  face: Face,
  scent: Scent,
  nose: Nose,
  udder: Udder,
  licking: Licking? = none,

  // The lambs that she has finished licking.
  licked: List<LambId> = [],
}

pub fn Ewe.new(name: Str, face: Face, scent: Scent, temper: Temper, feeds: Feeds) -> Ewe {
  Ewe { name, face, scent, nose: Nose(temper), udder: Udder(feeds) }
}

pub fn Ewe.has_lambed(self) -> Bool { @nose.opened_at is not none }

pub fn Ewe.accepts(self, lamb: Lamb) -> Bool { @nose.accepts(lamb.scent()) }

// Whether she'd still accept it with no bedding on it.
pub fn Ewe.would_keep(self, lamb: Lamb) -> Bool { @nose.accepts(lamb.coat) }

// Whether its own smell is near enough to hers. Under bedding, a scent that she learned from
// licking isn't safe, since her milk can draw a smell out of that circle before it reaches her own.
pub fn Ewe.keeps_for_good(self, lamb: Lamb) -> Bool {
  @nose.memories.first()?.scent == @scent and @scent.is_within(@nose.temper.tolerance, lamb.coat)
}

// The first thing that she learns is the smell of the birth itself, which is her own. That's why
// her bedding works.
pub fn Ewe.give_birth(edit self, minute: Int) {
  claim if not old @has_lambed() { @nose.accepts(@scent) }
  claim if old @has_lambed() {
    identical(self, old self)
  } else {
    @nose.opened_at == minute and @nose.memories == [Memory { scent: @scent, minute }]
  }

  if @has_lambed() { return }
  @nose.open(minute)
  @nose.learn(@scent, minute)
  @udder.come_into_milk()
}

// Spends a minute licking a lamb. Returns true if that finishes it, and she has learned its smell.
pub fn Ewe.lick(edit self, id: LambId, edit lamb: Lamb, minute: Int) -> Bool {
  require @nose.is_learning(minute)
  claim if result { @accepts(lamb) } else { @nose == old @nose }
  claim if result {
    @nose.memories == old @nose.memories + [Memory { scent: lamb.scent(), minute }]
  }

  lamb.set_activity(:licked)
  minutes = if @licking is some(begun) and begun.lamb == id { begun.minutes + 1 } else { 1 }
  if minutes < licking_minutes {
    @licking = Licking { lamb: id, minutes }
    return false
  }

  lamb.take_on(@scent, licking_share)
  @nose.learn(lamb.scent(), minute)
  @licking = none
  @licked.push(id)
  true
}

// A lamb comes to her side for a minute. She sniffs it, and either lets it stay or nudges it away.
pub fn Ewe.meet(edit self, edit lamb: Lamb) {
  spec is_welcome = (old @nose).accepts((old lamb).scent())
  spec was_apart = (old lamb).coat.gap_squared(old @scent)

  // Its scent decides, and nothing else does.
  claim (lamb.activity == :nudged) == not is_welcome
  claim if not is_welcome {
    lamb.suckled == old lamb.suckled and lamb.coat == old lamb.coat
  }

  // A sniff or a feed teaches her nothing.
  claim @nose == old @nose

  // What the lamb gains is what she gives, and a hungry lamb that she accepts gets some if she can.
  claim lamb.suckled - old lamb.suckled == @udder.given - old @udder.given
  claim lamb.belly - old lamb.belly == @udder.given - old @udder.given
  claim if is_welcome and (old lamb).is_hungry() and old @udder.stock() > 0 {
    lamb.belly > old lamb.belly
  }

  // One that wants milk gets all that it can take and she can give, whatever that does to its
  // smell.
  claim if is_welcome and (old lamb).wants_milk() {
    lamb.suckled - old lamb.suckled == min(min(12, 240 - old lamb.belly), old @udder.stock())
  }

  // Her own milk never turns her against a lamb that wears no bedding.
  claim if is_welcome and lamb.bedding is none { @nose.accepts(lamb.scent()) }

  // Nursing never takes a lamb's own smell further from hers.
  claim lamb.coat.gap_squared(@scent) <= was_apart

  // It sucks at most 12 ml, and each whole 3 ml takes its own smell 1% of the way to hers. But with
  // no bedding on it, a smell that she'd then refuse stays just as it was.
  claim 0 <= lamb.suckled - old lamb.suckled <= 12
  claim if would_sour(self, old lamb, lamb.suckled - old lamb.suckled) {
    lamb.coat == old lamb.coat
  } else {
    is_mix(lamb.coat, old lamb.coat, @scent, (lamb.suckled - old lamb.suckled) / 3)
  }

  // Rounding never stalls an adoption while the lamb's smell is too far from hers for her temper.
  claim if lamb.suckled >= old lamb.suckled + 3
      and not would_sour(self, old lamb, lamb.suckled - old lamb.suckled)
      and not (old lamb).coat.is_within(@nose.temper.tolerance, @scent) {
    lamb.coat.gap_squared(@scent) < was_apart
  }

  if not @accepts(lamb) {
    lamb.set_activity(:nudged)
    return
  }

  if not lamb.wants_milk() {
    lamb.set_activity(:resting)
    return
  }

  amount = @udder.give(min(mouthful, full_belly - lamb.belly))
  lamb.suck(amount)

  // A licked stranger's way to her own smell can cross a gap between the scents that she learned.
  share = amount / milk_per_percent
  is_held = lamb.bedding is none and not @nose.accepts(lamb.coat.toward(@scent, share))
  if not is_held { lamb.take_on(@scent, share) }
  lamb.set_smell_held(is_held)
  lamb.set_activity(if amount >= mouthful / 2 { :sucking } else { :rooting })
}

spec fn would_sour(ewe: Ewe, lamb: Lamb, milk: Int) -> Bool {
  lamb.bedding is none and not ewe.nose.accepts(after_milk(ewe, lamb, milk))
}

// Where a feed of up to 12 ml would take a lamb's own smell.
pub spec fn after_milk(ewe: Ewe, lamb: Lamb, milk: Int) -> Scent {
  if 0 <= milk <= 12 { lamb.coat.toward(ewe.scent, milk / 3) } else { lamb.coat }
}
