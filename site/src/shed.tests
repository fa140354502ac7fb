import ./lamb { Activity }
import ./nights { Night }
import ./samples { dot, fig, maud, nell, pip, two_penned_ewes }
import ./shepherds { run_until }

test "lambs are born on time, beside their mothers" {
  var shed = two_penned_ewes()
  run_until(edit shed, 59)
  expect shed.lambs_beside(maud) == [pip, dot] and shed.lambs_beside(nell).is_empty()
  expect shed.ewes[nell].udder.made == 0
  shed.tick()
  expect shed.lambs_beside(nell) == [fig] and shed.lambs[fig].birth_mother == nell
}

test "a ewe licks her twins one at a time, and then feeds both" {
  var shed = two_penned_ewes()
  run_until(edit shed, 5)
  expect shed.lambs.map(lamb => lamb.activity) == [:licked, :waiting]
  run_until(edit shed, 13)
  expect shed.lambs[pip].suckled > 0 and shed.lambs[dot].suckled > 0
  expect shed.diary.map(entry => (entry.minute, entry.event))
    == [(1, :born(pip)), (3, :born(dot)), (6, :learned(maud, pip)), (12, :learned(maud, dot))]
}

test "with milk for one, the younger twin goes hungry" {
  var shed = two_penned_ewes()
  run_until(edit shed, 400)
  expect shed.lambs[pip].empty_minutes == 0 and shed.lambs[fig].empty_minutes == 0
  expect shed.lambs[dot].empty_minutes > 200
}

// Dot's own smell is 808 from Nell's, who allows 250, so it takes 70% of bedding, or 35 minutes'
// worth.
test "a lamb is refused, and gets nothing, from the very minute that its bedding is too thin" {
  for (sniffed_at, activity, milk) in [(145, Activity.sucking, 12), (146, Activity.nudged, 0)] {
    var shed = two_penned_ewes()
    run_until(edit shed, 100)
    _ = shed.attempt(:carry(dot, :lamp))
    _ = shed.attempt(:rub(dot, nell))
    run_until(edit shed, sniffed_at - 1)
    _ = shed.attempt(:carry(dot, :beside(nell)))
    before = shed.lambs[dot].suckled
    shed.tick()
    lamb = shed.lambs[dot]
    expect (lamb.activity, lamb.belly, lamb.suckled - before) == (activity, milk, milk)
  }
}

test "Peggy goes on feeding Bean, whose smell stops at the edge of what she accepts" {
  (bean, peggy, edge) = (2, 6, Scent { x: -350, y: 9 })
  var shed = Night.rush.begin(5)
  for (minute, suckled) in [(150, 208), (151, 215)] {
    run_until(edit shed, minute)
    expect (shed.lambs[bean].coat, shed.lambs[bean].suckled) == (edge, suckled)
  }

  shed.tick()
  expect shed.lambs[bean].place == :beside(peggy) and shed.lambs[bean].activity != :nudged
}

test "a ewe's milk comes in once, and a twin doesn't make it come any faster" {
  var shed = two_penned_ewes()
  for (minute, made) in [(1, 64), (3, 72), (20, 140)] {
    run_until(edit shed, minute)
    expect shed.ewes[maud].udder.made == made
  }
}

test "nothing happens after dawn" {
  var shed = two_penned_ewes()
  run_until(edit shed, 400)
  at_dawn = shed
  shed.tick()
  expect shed == at_dawn
}

test "the diary doesn't repeat a lamb's hunger within the hour" (seed: u16) {
  var shed = Night.quiet.begin(seed)
  run_until(edit shed, shed.dawn)
  for id in shed.lamb_ids() {
    minutes = shed.diary.filter(entry => entry.event == :hungry(id)).map(entry => entry.minute)
    for i in 1..max(minutes.size, 1) { expect minutes[i] - minutes[i - 1] >= 60 }
  }
}
