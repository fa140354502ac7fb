// The one flock that the browser keeps, which every tab shares, and the best total of any so far.
import storage
import ./own_flock { Flock, Refusal }
import ./spring { Spring }
import ./year { Choice, Year }

type Total = Int where 0 <= it <= 150

live saved = storage.slot<Flock?>("flock", none)

// This is kept apart, so that it outlasts a flock that can't be read.
live saved_best = storage.slot<Total?>("best-flock", none)

// A slot goes on holding the last flock that it could read, which is no longer the one that's kept.
pub live flock = if @is_unreadable { none } else { @saved.value }
pub live is_unreadable = @saved.is_unreadable
pub live best = @saved_best.value

// `replaced` is the seed of the flock that the player has agreed to give up.
pub fn start(replaced: Int?) -> Flock {
  (started, is_lost) = (Flock(Random.below(1_000_000_000_000)), @is_unreadable)
  @saved.change(it => {
    if it is some(kept) and kept.seed != replaced and not is_lost { fail Refusal.other_flock }
    it = started
  })

  started
}

pub fn settle(dealt: Spring, settled: Year) -> Flock {
  after = change(kept => kept.settle(dealt, settled))
  if after.is_finished() {
    total = after.total()
    @saved_best.change(it => it = max(total, it else 0))
  }

  after
}

// Ends the autumn that this tab was shown.
pub fn confirm(shown: Flock, choice: Choice) -> Flock {
  change(kept => kept.confirm(shown.seed, shown.year(), choice))
}

// Changes the newest saved flock, whatever this tab last saw of it, and returns the result.
fn change(make_change: pure fn(edit Flock) fails Refusal) -> Flock {
  if @is_unreadable { fail Refusal.other_flock }
  @saved.change(it => {
    var kept = copy it else fail Refusal.other_flock
    make_change(edit kept)
    it = copy kept
    kept
  })
}
