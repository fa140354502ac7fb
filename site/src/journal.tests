import random
import ./samples { any_spring }
import ./shepherds { any_chore }

test "any night comes back from its saved text just as it was" (night: Night, seed: u32) {
  deal = each(Deal.single(night, seed), Deal.flock(any_spring(seed)))
  var shed = deal.begin(), dice = random.new(seed), moves = List<Move>()
  for _ in 0..dice.below(2 * shed.dawn + 100) {
    chore = any_chore(edit dice, shed)
    if shed.attempt(chore) is none { moves.push(Move { minute: shed.minute, chore }) }
    if dice.chance(0.7) { shed.tick() }
  }

  saved = json.encode(Journal { deal, minute: shed.minute, moves })
  expect json.decode<Journal>(saved).replay() == shed
}

test "whatever was saved, a replay gives that minute of the night or nothing" (journal: Journal) {
  if journal.replay() is some(shed) { expect shed.minute == journal.minute }
}

// The first night has six ewes, and one lamb by minute 10.
fn can_replay(moved_at: Int, chore: Chore, minute: Int) -> Bool {
  moves: List<Move> = [Move { minute: moved_at, chore }]
  Journal { deal: :single(:quiet, 2), minute, moves }.replay() is not none
}

test can_replay {
  10, :carry(0, :beside(1)), 300 => true
  10, :carry(0, :beside(1)), 301 => false
  10, :carry(0, :beside(1)), 9   => false
  -1, :pen(0, 0), 10             => false
  10, :carry(0, :beside(6)), 10  => false
  10, :carry(1, :lamp), 10       => false
  10, :bottle(1), 10             => false
  10, :rub(0, 6), 10             => false
  10, :pen(6, 0), 10             => false
  10, :turn_out(0), 10           => false
  10, :fill_bottle(0), 10        => false
  10, :fill_bottle(6), 10        => false
}

// When this was saved, Peggy's milk had turned her against Bean, who wandered off and got hungry.
test "a night that was saved under older rules comes back, without the moves that aren't needed" {
  (bean, peggy) = (2, 6)
  saved = `{"night":"rush","seed":5,"minute":175,"moves":[`
    + `{"minute":160,"chore":{"carry":[2,{"beside":6}]}},`
    + `{"minute":160,"chore":{"pen":[6,0]}},{"minute":170,"chore":{"bottle":2}}]}`
  shed = json.decode_saved<Journal>(saved).replay() else panic("the night was lost")
  expect (shed.minute, shed.bottles, shed.lambs[bean].place) == (175, 3, :beside(peggy))
  expect shed.pens.holds(peggy)
}

test "a night that was saved before bottles could be filled comes back, and can have one filled" {
  peggy = 5
  saved = `{"stet_version":2,"deal":{"single":["quiet",2]},"minute":40,"moves":[`
    + `{"minute":0,"chore":{"pen":[5,0]}},{"minute":0,"chore":{"pen":[1,1]}},`
    + `{"minute":3,"chore":{"bottle":0}}]}`
  var shed = json.decode_saved<Journal>(saved).replay() else panic("the night was lost")
  expect shed.bottles == 2 and shed.attempt(:fill_bottle(peggy)) is none
  expect shed.attempt(:fill_bottle(peggy)) == :bottles_full and shed.bottles == 3
}
