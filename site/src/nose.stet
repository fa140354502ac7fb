// What a ewe knows by smell. She learns only just after giving birth, and from then on she judges
// every lamb by its scent alone.
import json { Json }
import ./scent { Scent, Strength }

pub const window_minutes = 30

pub table Temper | tolerance: Strength | label: Str {
  fussy          | 200                 | "fussy"
  steady         | 250                 | "steady"
  easy           | 300                 | "easy-going"
}

pub Temper is Json

pub data Memory { scent: Scent, minute: Int }

pub type Nose {
  pub readonly temper: Temper,
  pub readonly opened_at: Int?,
  pub readonly memories: List<Memory>,
}
  // All that she knows was learned during her window.
  claim every memory in @memories {
    @opened_at is some(start) and start <= memory.minute < start + window_minutes
  }

pub fn Nose.new(temper: Temper) -> Nose { Nose { temper, opened_at: none, memories: [] } }

// Opens the window. It opens only once, so a twin's birth doesn't make it any longer.
pub fn Nose.open(edit self, minute: Int) {
  claim @opened_at == some((old @opened_at) else minute)
  claim @memories == old @memories and @temper == old @temper

  if @opened_at is none { @opened_at = minute }
}

pub fn Nose.is_learning(self, minute: Int) -> Bool {
  @opened_at is some(start) and start <= minute < start + window_minutes
}

pub fn Nose.minutes_left(self, minute: Int) -> Int {
  claim (result > 0) == @is_learning(minute)

  start = @opened_at else return 0
  if @is_learning(minute) { start + window_minutes - minute } else { 0 }
}

// Does nothing unless the window is open.
pub fn Nose.learn(edit self, scent: Scent, minute: Int) {
  claim if old @is_learning(minute) {
    @memories == old @memories + [Memory { scent, minute }]
  } else {
    identical(self, old self)
  }

  claim @opened_at == old @opened_at and @temper == old @temper

  if @is_learning(minute) { @memories.push(Memory { scent, minute }) }
}

pub fn Nose.accepts(self, scent: Scent) -> Bool {
  claim result == any memory in @memories { is_close(memory.scent, scent, @temper.tolerance) }

  // She never turns away the very smell that she learned, or takes one before she's learned any.
  claim every memory in @memories {
    if memory.scent == scent { result }
  }

  claim if @opened_at is none { not result }

  @memories.any(memory => memory.scent.is_within(@temper.tolerance, scent))
}

spec fn is_close(a: Scent, b: Scent, reach: Int) -> Bool {
  (a.x - b.x) * (a.x - b.x) + (a.y - b.y) * (a.y - b.y) <= reach * reach
}
