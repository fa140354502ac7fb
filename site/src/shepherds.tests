// The ways that a test plays a night: by leaving it alone, by the advice, or by blundering about.
// Each `until` is a minute, and play stops there or at dawn.
import random { Rng }
import ./advice
import ./chores { Chore }
import ./journal { Move }
import ./shed { Shed }
import ./tips { Tip }

pub fn run_until(edit shed: Shed, minute: Int) {
  while shed.minute < minute and not shed.is_dawn() { shed.tick() }
}

// This takes no time. It returns none if the advice calls for no move.
pub fn make_advised_move(edit shed: Shed, adviser: fn(Shed) -> Tip? = advice.tip) -> Move? {
  chore = try adviser(shed)?.chore(shed)
  expect shed.attempt(chore) is none
  Move { minute: shed.minute, chore }
}

// A shepherd who never pauses, and so has time for just one move in each minute.
pub fn follow_one_move_a_minute(edit shed: Shed, until: Int) -> List<Move> {
  var moves = List<Move>()
  while shed.minute < until and not shed.is_dawn() {
    if make_advised_move(edit shed) is some(move) { moves.push(move) }
    shed.tick()
  }

  moves
}

// A shepherd who pauses to do all that the advice says in each minute before the next.
pub fn follow_every_move(
  edit shed: Shed,
  until: Int,
  adviser: fn(Shed) -> Tip? = advice.tip,
) -> List<Move> {
  var moves = List<Move>()
  while shed.minute < until and not shed.is_dawn() {
    moves.append(make_every_advised_move(edit shed, adviser: adviser))
    shed.tick()
  }

  moves
}

// This takes no time either, and fails the test if the advice goes round in circles.
pub fn make_every_advised_move(
  edit shed: Shed,
  adviser: fn(Shed) -> Tip? = advice.tip,
) -> List<Move> {
  var moves = List<Move>()
  while make_advised_move(edit shed, adviser: adviser) is some(move) {
    expect moves.size < 100
    moves.push(move)
  }

  moves
}

pub fn any_chore(edit dice: Rng, shed: Shed) -> Chore {
  ewe = dice.below(shed.ewes.size)
  lamb = dice.choice(shed.lamb_ids()) else return :turn_out(ewe)
  match dice.below(9) {
    0 | 1 => :carry(lamb, :beside(ewe))
    2 => :carry(lamb, :lamp)
    3 | 4 => :rub(lamb, ewe)
    5 => :bottle(lamb)
    6 => :pen(ewe, dice.below(3))
    7 => :fill_bottle(ewe)
    else => :turn_out(ewe)
  }
}

// A shepherd who never hears the advice, and tries some chore in about one minute of every four.
pub fn blunder(edit shed: Shed, edit dice: Rng, until: Int) {
  while shed.minute < until and not shed.is_dawn() {
    if dice.below(4) == 0 { _ = shed.attempt(any_chore(edit dice, shed)) }
    shed.tick()
  }
}

// One minute with a shepherd who blunders until `wakes_at`, and then takes the advice.
pub fn blunder_or_follow_one_move(edit shed: Shed, edit dice: Rng, wakes_at: Int) {
  next_minute = shed.minute + 1
  if shed.minute < wakes_at {
    blunder(edit shed, edit dice, until: next_minute)
  } else {
    _ = follow_one_move_a_minute(edit shed, until: next_minute)
  }
}
