import ./samples { dot, maud, nell, run_until, two_penned_ewes }

fn summary(shed: Shed) -> List<(EweId?, Outcome, Int)> {
  flock(shed).map(grown => (grown.raised_by, grown.outcome, grown.kilos))
}

fn foster_dot_at(minute: Int) -> Shed {
  var shed = two_penned_ewes()
  run_until(edit shed, minute)
  _ = shed.attempt(:carry(dot, :beside(nell)))
  _ = shed.attempt(:rub(dot, nell))
  run_until(edit shed, 400)
  shed
}

test "twins left on milk for one are both thin, and the one that went hungry is lighter" {
  var shed = two_penned_ewes()
  run_until(edit shed, 400)
  expect summary(shed) == [(maud, :thin, 22), (maud, :thin, 17), (nell, :thriving, 32)]
}

test "an adoption that took is still there in summer, under the birth mother's name" {
  shed = foster_dot_at(100)
  expect summary(shed) == [(maud, :thriving, 32), (nell, :thriving, 32), (nell, :thriving, 32)]
  expect flock(shed).map(grown => grown.birth_mother) == [maud, maud, nell]
  expect flock(shed).map(grown => grown.is_fostered()) == [false, true, false]
}

test "a lamb that was fostered only after a long hunger is set back" {
  expect summary(foster_dot_at(300))[dot] == (nell, :set_back, 27)
}

test "an adoption that rests on bedding alone comes undone" {
  shed = foster_dot_at(398)
  expect shed.lambs[dot].activity == :sucking
  expect flock(shed)[dot].raised_by == maud
}

test "a lamb that no ewe learned is raised on the bottle" {
  var shed = two_penned_ewes()
  run_until(edit shed, 3)
  _ = shed.attempt(:carry(dot, :lamp))
  run_until(edit shed, 400)
  expect summary(shed) == [(maud, :thriving, 32), (none, :bottle_fed, 16), (nell, :thriving, 32)]
}

expect [0, 6, 7, 8, 9, 10].map(thriving => stars(thriving, 10)) == [0, 0, 1, 1, 2, 3]
