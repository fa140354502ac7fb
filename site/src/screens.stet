// Which screen is showing, how the player gets from one to another, and their best results.
import json { Json }
import storage
import widgets/dialog
import widgets/toasts
import ./game
import ./hand
import ./journal { Deal }
import ./keeping
import ./nights { Night }
import ./own_flock { Flock, Refusal }
import ./spring { Spring }
import ./summer
import ./year { Choice }

// A flock's screens hold it as this tab found it, since another tab may change it meanwhile.
pub type Screen = title | night | summer | flock_summer(Flock) | autumn(Flock)

// What a flock's night came to at dawn.
pub type Dawn = counted(Flock) | refused(Refusal)

// The most lambs that have thrived on each night, by the night's name.
data BestResults { thriving: Map<Text, Int> = Map() }
BestResults is Json

fn BestResults.best(self, night: Night) -> Int? {
  // Whatever was saved, a best result is one that the night could have had.
  claim if result is some(thriving) { 0 <= thriving <= night.lamb_count() }

  saved = try @thriving.get(night.name)
  if 0 <= saved <= night.lamb_count() { saved } else { none }
}

// The first night is a lesson, so it's always dealt the same way.
const lesson_seed = 2

pub var screen = Screen.title
pub var flock_dawn: Dawn? = none

// Browsers already keep these under "records", so that key has to stay.
live best_results = storage.slot("records", BestResults {})

task resume {
  if game.resume() {
    game.set_advice(game.deal is :single(:quiet, _))
    @screen = :night
  }
}

// The result is settled at dawn, whether or not the player stays to see it.
task record_result {
  run while @screen == :night and game.shed.is_dawn()

  match game.deal {
    :single(night, _) => record_best(night)
    :flock(dealt) => settle_year(dealt)
  }
}

fn settle_year(dealt: Spring) {
  settled = year.at_dawn(dealt, game.shed)
  @flock_dawn = Dawn.counted(keeping.settle(dealt, settled)) catch refusal { Dawn.refused(refusal) }

  // Otherwise a reload would bring this dawn round again.
  game.end()
}

fn record_best(night: Night) {
  thriving = summer.thriving_count(summer.grown_lambs(game.shed))
  @best_results.change(it => it.thriving[night.name] = max(thriving, it.best(night) else 0))
}

pub fn best(night: Night) -> Int? { @best_results.value.best(night) }

pub fn play(night: Night) {
  begin(:single(night, if night == :quiet { lesson_seed } else { Random.below(1_000_000) }))
  game.set_advice(night == :quiet)
}

pub fn play_again() { begin(game.deal) }

// Takes up the flock where it was left, or starts one if the browser has none.
pub fn visit_flock() {
  if keeping.flock is some(flock) { show(flock) } else { start_flock() }
}

pub action start_flock() {
  skip if running

  replaced = keeping.flock?.seed
  if replaced is not none or keeping.is_unreadable {
    is_sure = await dialog.confirm(
      "Start a new flock?",
      detail: "The old flock and its record will be lost. Your best total stays.",
      accept: "Start again",
      decline: "Not now",
      is_destructive: true,
    )

    if not is_sure { return }
  }

  started = keeping.start(replaced) catch _ {
    toasts.show("Another tab has just started a new flock, so nothing was changed.")
    return
  }

  show(started)
}

pub fn show_autumn(flock: Flock) { @screen = :autumn(flock) }

// Goes on to next spring, or else returns why not.
pub fn confirm_autumn(flock: Flock, choice: Choice) -> Refusal? {
  show(keeping.confirm(flock, choice) catch refusal { return refusal })
  none
}

fn show(flock: Flock) {
  if flock.summer() is not none {
    @screen = :flock_summer(flock)
    return
  }

  begin(:flock(flock.spring()))
  game.set_advice(false)
}

fn begin(deal: Deal) {
  hand.empty()
  @flock_dawn = none
  game.begin(deal)
  @screen = :night
}

pub fn show_summer() {
  if not game.shed.is_dawn() { return }
  game.end()
  if @flock_dawn is some(:counted(flock)) { show(flock) } else { @screen = :summer }
}

pub fn show_title() {
  hand.empty()
  game.end()
  game.begin_demonstration()
  @screen = :title
}
