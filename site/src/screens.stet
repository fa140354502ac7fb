// Which screen is showing, how the player gets from one to another, and their best results.
import json { Json }
import storage
import ./game
import ./hand
import ./journal { Deal }
import ./nights { Night }
import ./summer

pub type Screen = title | night | summer

// The most lambs that have thrived on each night, by the night's name.
data Records { thriving: Map<Text, Int> = Map() }
Records is Json

fn Records.best(self, night: Night) -> Int? {
  // Whatever was saved, a best result is one that the night could have had.
  claim if result is some(thriving) { 0 <= thriving <= night.lamb_count() }

  saved = try @thriving.get(night.name)
  if 0 <= saved <= night.lamb_count() { saved } else { none }
}

// The first night is a lesson, so it's always dealt the same way.
const lesson_seed = 2

pub var screen = Screen.title

live records = storage.slot("records", Records {})

task resume {
  if game.resume() {
    game.set_advice(game.deal is :single(:quiet, _))
    @screen = :night
  }
}

// The result is settled at dawn, whether or not the player stays to see it.
task record_result {
  run while @screen == :night and game.shed.is_dawn()

  :single(night, _) = game.deal else return
  thriving = summer.thriving_count(summer.flock(game.shed))
  @records.change(it => it.thriving[night.name] = max(thriving, it.best(night) else 0))
}

pub fn best(night: Night) -> Int? { @records.value.best(night) }

pub fn play(night: Night) {
  begin(:single(night, if night == :quiet { lesson_seed } else { Random.below(1_000_000) }))
  game.set_advice(night == :quiet)
}

pub fn play_again() { begin(game.deal) }

fn begin(deal: Deal) {
  hand.empty()
  game.begin(deal)
  @screen = :night
}

pub fn show_summer() {
  if not game.shed.is_dawn() { return }
  game.end()
  @screen = :summer
}

pub fn show_title() {
  hand.empty()
  game.end()
  game.begin_demonstration()
  @screen = :title
}
