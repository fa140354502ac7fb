import ./scent { Strength }

const heather = Scent { x: 600, y: 0 }

fn new_mother(feeds: Feeds) -> Ewe {
  var ewe = Ewe("Maud", :white, heather, :steady, feeds)
  ewe.give_birth(0)
  ewe
}

fn lamb_smelling(x: Strength, mother: Size = 1) -> Lamb {
  Lamb("Pip", mother, 0, Scent { x, y: 0 })
}

fn spend_together(edit ewe: Ewe, edit lamb: Lamb, minutes: Int) {
  for _ in 0..minutes {
    ewe.udder.make_for_a_minute()
    lamb.live_a_minute()
    ewe.meet(edit lamb)
  }
}

test "a ewe nudges away her own lamb if it smells wrong, and feeds a stranger that smells right" {
  var ewe = new_mother(2), own = lamb_smelling(200, mother: 0), stranger = lamb_smelling(400)
  ewe.meet(edit own)
  ewe.meet(edit stranger)
  expect (own.activity, own.belly, own.coat.x) == (:nudged, 120, 200)
  expect (stranger.activity, stranger.belly, stranger.coat.x) == (:sucking, 132, 408)
  expect ewe.udder.stock() == 108
}

test "a dry ewe lets a lamb root about, and it gets nothing" {
  var ewe = new_mother(0), lamb = lamb_smelling(600)
  ewe.meet(edit lamb)
  expect (lamb.activity, lamb.belly) == (:rooting, 120)
}

// Where a feed leaves the smell of a rubbed lamb that began 1,000 from the ewe's, at -400.
fn smell_after(milk_left: Size) -> Int {
  var ewe = new_mother(1), lamb = lamb_smelling(-400)
  _ = ewe.udder.give(60 - milk_left)
  lamb.rub_with(heather)
  ewe.meet(edit lamb)
  lamb.coat.x
}

test smell_after {
  0  => -400
  2  => -400
  3  => -390
  11 => -370
  12 => -360
  60 => -360
}

test "sips of under 3 ml don't add up to any change of smell" {
  var ewe = new_mother(1), lamb = lamb_smelling(400)
  for _ in 0..10 {
    ewe.udder.make_for_a_minute()
    _ = ewe.udder.give(ewe.udder.stock() - 2)
    ewe.meet(edit lamb)
  }

  expect (lamb.suckled, lamb.coat.x) == (20, 400)
}

// A ewe who smells of (640, 0), and has learned that and one other scent, feeds a lamb 12 ml.
fn smell_after_a_feed(temper: Temper, learned: Strength, from: Strength, is_rubbed: Bool) -> Scent {
  var ewe = Ewe("Nell", :black, Scent { x: 640, y: 0 }, temper, 2), lamb = lamb_smelling(from)
  ewe.give_birth(0)
  ewe.nose.learn(Scent { x: learned, y: 0 }, 6)
  if is_rubbed { lamb.rub_with(ewe.scent) }
  ewe.meet(edit lamb)
  expect (lamb.suckled, lamb.belly, lamb.activity) == (12, 132, :sucking)
  lamb.coat
}

// The fussy ewe accepts up to 289, and again from 440. The steady one's two circles overlap.
test smell_after_a_feed {
  :fussy, 89, 200, false   => Scent { x: 217, y: 0 }
  :fussy, 89, 275, false   => Scent { x: 289, y: 0 }
  :fussy, 89, 276, false   => Scent { x: 276, y: 0 }
  :fussy, 89, 280, false   => Scent { x: 280, y: 0 }
  :fussy, 89, 280, true    => Scent { x: 294, y: 0 }
  :steady, 150, 395, false => Scent { x: 404, y: 0 }
}

// That takes about 265 steps of 1%, and a ewe with milk for one gives three every four minutes.
test "a lamb from the far corner of the map is kept after six hours at a fussy ewe's udder" {
  corner = Scent { x: 1000, y: -1000 }
  var ewe = Ewe("Maud", :white, corner, :fussy, each(1, 2, 3))
  var lamb = Lamb("Pip", 1, 0, Scent { x: -1000, y: 1000 })
  ewe.give_birth(0)
  for _ in 0..12 {
    lamb.rub_with(corner)
    spend_together(edit ewe, edit lamb, 30)
  }

  expect ewe.would_keep(lamb)
}

test "six minutes of licking teach a ewe a stranger's smell" {
  var ewe = new_mother(2), lamb = lamb_smelling(-400)
  for minute in 0..5 { expect not ewe.lick(7, edit lamb, minute) }
  expect not ewe.accepts(lamb)
  expect ewe.lick(7, edit lamb, 5)
  expect lamb.coat.x == 260 and ewe.would_keep(lamb)
}

test "licking a lamb in another ewe's bedding teaches her the borrowed smell" {
  var ewe = new_mother(2), lamb = lamb_smelling(-600)
  borrowed = Scent { x: 0, y: 600 }
  lamb.rub_with(borrowed)
  for minute in 0..6 { _ = ewe.lick(7, edit lamb, minute) }
  expect ewe.nose.memories.map(memory => memory.scent) == [heather, borrowed]
  expect ewe.accepts(lamb) and not ewe.would_keep(lamb)
}

test "a ewe starts her licking over when she turns to another lamb" {
  var ewe = new_mother(2), first = lamb_smelling(0), second = lamb_smelling(0)
  for minute in 0..5 { _ = ewe.lick(1, edit first, minute) }
  expect not ewe.lick(2, edit second, 5)
}

test "one rub is enough for a near scent, and a far one needs two" {
  for (x, rubs) in [(0, 1), (-650, 2)] {
    var ewe = new_mother(2), lamb = lamb_smelling(x)
    for _ in 0..rubs {
      expect not ewe.accepts(lamb)
      lamb.rub_with(heather)
      spend_together(edit ewe, edit lamb, 80)
    }

    expect lamb.bedding is none and ewe.accepts(lamb)
  }
}
