// The night that's being played, and its clock.
import widgets/toasts
import ./advice
import ./chores { Chore }
import ./nights { Night }
import ./words

pub table Pace | label: Str | minute: Duration {
  paused       | "Pause"    | 0s
  steady       | "Play"     | 700ms
  hurried      | "Hurry"    | 140ms
}

pub type Screen = night | summer

pub var screen = Screen.night
pub var night = Night.quiet
pub var shed = Night.quiet.begin(2)
pub var pace = Pace.steady

pub var wants_advice = true

pub live tip = if @wants_advice and not @shed.is_dawn() { advice.tip(@shed) } else { none }

pub fn set_advice(is_wanted: Bool) { @wants_advice = is_wanted }

pub fn set_pace(chosen: Pace) { @pace = chosen }

pub fn see_summer() {
  if @shed.is_dawn() { @screen = :summer }
}

pub fn attempt(chore: Chore) {
  snag = @shed.attempt(chore) else return
  if snag != :already_there { toasts.show(words.snag(@shed, snag)) }
}

task keep_time {
  run while @pace != :paused and not @shed.is_dawn()
  restart on @pace

  loop {
    await sleep(@pace.minute)

    // The night waits for someone who has gone to another tab.
    if Window.is_visible() { @shed.tick() }
  }
}
