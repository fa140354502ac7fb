// The night that's being played.
import storage
import widgets/toasts
import ./advice
import ./chores { Chore }
import ./demonstration
import ./journal { Deal, Journal, Move }
import ./shed { Shed }
import ./words

pub table Pace | label: Str | minute: Duration {
  paused       | "Pause"    | 0s
  steady       | "Play"     | 700ms
  hurried      | "Hurry"    | 140ms
}

pub var deal = Deal.single(:rush, 0)
pub var shed = demonstration.begin()
pub var pace = Pace.steady
pub var wants_advice = false

var moves: List<Move> = []

// Each tab has its own, so that two nights can be played side by side.
live saved = storage.slot<Journal?>("night", none, area: :session)

pub live tip = if @wants_advice and not @shed.is_dawn() { advice.tip(@shed) } else { none }

pub fn begin(chosen: Deal) {
  @deal = chosen
  @shed = chosen.begin()
  @pace = :steady
  @moves = []
  save()
}

// Brings back the night that a reload cut short, and returns false if there's none.
pub fn resume() -> Bool {
  found = @saved.value else return false
  @shed = found.replay() else return false
  @deal = found.deal
  @pace = :paused
  @moves = found.moves
  true
}

pub fn end() { @saved.set(none) }

fn save() {
  @saved.set(Journal { deal: @deal, minute: @shed.minute, moves: @moves })
}

pub fn set_pace(chosen: Pace) { @pace = chosen }

pub fn set_advice(is_wanted: Bool) { @wants_advice = is_wanted }

pub fn attempt(chore: Chore) {
  if @shed.attempt(chore) is some(snag) {
    if snag != :already_there { toasts.show(words.snag(@shed, snag)) }
    return
  }

  @moves.push(Move { minute: @shed.minute, chore })
  save()
}

// The night waits for someone who has gone to another tab.
pub fn pass_a_minute() {
  if not Window.is_visible() { return }
  @shed.tick()
  save()
}

pub fn begin_demonstration() {
  @shed = demonstration.begin()
  @wants_advice = false
}

pub fn demonstrate_a_minute() { demonstration.play_a_minute(edit @shed) }
