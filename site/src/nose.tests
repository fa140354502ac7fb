const heather = Scent { x: 500, y: 0 }
const clover = Scent { x: -500, y: 0 }

fn after_birth(temper: Temper) -> Nose {
  var nose = Nose(temper)
  nose.open(100)
  nose
}

test "a ewe learns from the minute of the birth until her window shuts" {
  for (minute, learns) in [(99, false), (100, true), (129, true), (130, false)] {
    var nose = after_birth(:steady)
    nose.learn(heather, minute)
    expect nose.accepts(heather) == learns
  }
}

test "a second birth doesn't open the window again" {
  var nose = after_birth(:steady)
  nose.open(125)
  expect not nose.is_learning(130)
}

test "a ewe accepts any one of the scents that she learned, but not a mix of two" {
  var nose = after_birth(:steady)
  nose.learn(heather, 101)
  nose.learn(clover, 102)
  expect nose.accepts(heather) and nose.accepts(clover)
  expect not nose.accepts(heather.toward(clover, 50))
}

test "a fussy ewe refuses what an easy-going one accepts" {
  for (temper, furthest) in [(Temper.fussy, 200), (Temper.steady, 250), (Temper.easy, 300)] {
    var nose = after_birth(temper)
    nose.learn(heather, 100)
    expect nose.accepts(Scent { x: 500, y: furthest })
    expect not nose.accepts(Scent { x: 500, y: furthest + 1 })
  }
}
