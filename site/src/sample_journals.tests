// Nights that are under way, as they'd be saved, for a page test to bring back.
import ./journal { Deal, Journal, Move }
import ./lamb { Place }
import ./samples { largest_spring }
import ./shepherds { follow_one_move_a_minute }
import ./spring { Spring }

// A flock's night that has had no moves, or else one advised move a minute.
pub fn flock_night(dealt: Spring, minute: Int, is_advised: Bool = false) -> Journal {
  var shed = dealt.begin(), moves = List<Move>()
  if is_advised { moves = follow_one_move_a_minute(edit shed, until: minute) }
  Journal { deal: :flock(dealt), minute, moves }
}

// "A quiet start" at 2:40, when this many of the oldest have just been put under the lamp.
pub fn oldest_under_the_lamp(count: Int) -> Journal {
  oldest_carried(:single(:quiet, 2), count, :lamp, 160)
}

// The largest flock's night at 2:00, when this many of the oldest have just been carried here.
pub fn oldest_of_thirty(count: Int, place: Place) -> Journal {
  oldest_carried(:flock(largest_spring(0)), count, place, 240)
}

fn oldest_carried(deal: Deal, count: Int, place: Place, minute: Int) -> Journal {
  moves = List.filled_by(count, lamb => Move { minute, chore: :carry(lamb, place) })
  Journal { deal, minute, moves }
}
