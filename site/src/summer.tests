import ./lamb { Place }
import ./samples { Left, Standing, at_dawn, dot, ewes_by, maud, nell, two_penned_ewes }
import ./scent
import ./shed { Birth }
import ./shepherds { run_until }

fn summary(shed: Shed) -> List<(EweId?, Outcome, Int)> {
  grown_lambs(shed).map(grown => (grown.raised_by, grown.outcome, grown.kilos))
}

fn foster_dot_at(minute: Int) -> Shed {
  var shed = two_penned_ewes()
  run_until(edit shed, minute)
  _ = shed.attempt(:carry(dot, :beside(nell)))
  _ = shed.attempt(:rub(dot, nell))
  run_until(edit shed, 400)
  shed
}

test "twins left on milk for one are both thin, and the one that went hungry is lighter" {
  var shed = two_penned_ewes()
  run_until(edit shed, 400)
  expect summary(shed) == [(maud, :thin, 22), (maud, :thin, 17), (nell, :thriving, 32)]
}

test "an adoption that took is still there in summer, under the birth mother's name" {
  shed = foster_dot_at(100)
  expect summary(shed) == [(maud, :thriving, 32), (nell, :thriving, 32), (nell, :thriving, 32)]
  expect grown_lambs(shed).map(grown => grown.birth_mother) == [maud, maud, nell]
  expect grown_lambs(shed).map(grown => grown.is_fostered()) == [false, true, false]
}

test "a lamb that was fostered only after a long hunger is set back" {
  expect summary(foster_dot_at(300))[dot] == (nell, :set_back, 27)
}

test "an adoption that rests on bedding alone comes undone" {
  shed = foster_dot_at(398)
  expect shed.lambs[dot].activity == :sucking
  expect grown_lambs(shed)[dot].raised_by == maud
}

test "a lamb that no ewe learned is raised on the bottle" {
  var shed = two_penned_ewes()
  run_until(edit shed, 3)
  _ = shed.attempt(:carry(dot, :lamp))
  run_until(edit shed, 400)
  expect summary(shed) == [(maud, :thriving, 32), (none, :bottle_fed, 16), (nell, :thriving, 32)]
}

// Each ewe is penned with a lamb that smells like her. Then Midge is born, just before dawn.
fn midge_at_dawn(standings: [Standing], mother: EweId, place: Place) -> Shed {
  ewes = ewes_by(standings)
  var births = List.filled_by(ewes.size, id => {
    Birth { name: "Lamb {id}", mother: id, minute: 1, coat: ewes[id].scent }
  })

  births.push(Birth { name: "Midge", mother, minute: 50, coat: scent.plain })
  var shed = Shed(ewes, births, 51, 0, 0)
  for ewe in shed.ewe_ids() { _ = shed.attempt(:pen(ewe, ewe)) }
  run_until(edit shed, 50)
  _ = shed.attempt(:carry(standings.size, place))
  shed.tick()
  shed
}

fn who_raises_midge(standings: [Standing], mother: EweId, place: Place) -> EweId? {
  grown_lambs(midge_at_dawn(standings, mother, place))[standings.size].raised_by
}

test "a dry ewe raises no lamb, even her own that she accepts and has beside her" {
  shed = midge_at_dawn([:dry], 0, :beside(0))
  expect shed.lambs.all(lamb => shed.ewes[0].would_keep(lamb) and lamb.place == :beside(0))
  expect summary(shed) == [(none, :bottle_fed, 21), (none, :bottle_fed, 21)]
  expect who_raises_midge([:dry, :willing], 0, :beside(0)) == 1
}

// The ewe beside Midge has the highest id, and its mother the next, so going by ids alone is wrong.
// A dry ewe's first lamb is a stray too, and takes a place before Midge chooses.
test who_raises_midge {
  [:willing, :willing, :willing], 1, :beside(2)   => 2
  [:willing, :willing, :stranger], 1, :beside(2)  => 1
  [:willing, :willing, :dry], 1, :beside(2)       => 1
  [:willing, :willing, :willing], 1, :lamp        => 1
  [:willing, :stranger, :stranger], 1, :beside(2) => 0
  [:willing, :stranger, :willing], 1, :lamp       => 0
  [:willing, :dry, :willing], 1, :lamp            => 2
  [:dry, :stranger, :willing], 1, :beside(1)      => 2
  [:dry, :stranger, :stranger], 1, :beside(2)     => none
}

test "three lambs on milk for two get a third each, and all are thin" {
  grown = grown_lambs(midge_at_dawn([:dry, :willing], 0, :beside(0)))
  expect grown.size == 3
  for lamb in grown {
    expect (lamb.raised_by, lamb.liters, lamb.outcome, lamb.kilos) == (1, 53, :thin, 25)
  }
}

const a = 0
const b = 1
const dry_ewe = 2

// A and B can each feed two. A has two lambs beside her, and B has one. Then come these.
fn with_a_full(younger: [Left]) -> List<(EweId?, Int)> {
  settled = [a, a, b].map(ewe => Left { mother: ewe, place: :beside(ewe) })
  shed = at_dawn([:willing, :willing, :dry], settled + younger)
  grown_lambs(shed).map(grown => (grown.raised_by, grown.kilos))
}

test "a stray goes to the ewe who has room, even if its own mother would have it" {
  expect with_a_full([Left { mother: each(dry_ewe, a), place: :lamp }])
    == [(a, 32), (a, 32), (b, 32), (b, 32)]
}

test "the older stray gets the last place, and the younger goes to the first willing ewe" {
  stray = Left { mother: dry_ewe, place: :lamp }
  expect with_a_full([stray, stray]) == [(a, 25), (a, 25), (b, 32), (b, 32), (a, 25)]
}

test "a lamb that's beside a willing ewe has its place before an older stray chooses" {
  stray = Left { mother: dry_ewe, place: :lamp }
  expect with_a_full([stray, Left { ..stray, place: :beside(b) }])
    == [(a, 25), (a, 25), (b, 32), (a, 25), (b, 32)]
}

test "when no ewe has room, a stray still tries its own mother first" {
  stray = Left { mother: b, place: :lamp }
  expect with_a_full([stray, stray]) == [(a, 32), (a, 32), (b, 25), (b, 25), (b, 25)]
}

test "lambs stay in a crowd, though another ewe has room" {
  shed = at_dawn([:willing, :willing], [a, a, b].map(mother => Left { mother, place: :beside(a) }))
  expect summary(shed) == [(a, :thin, 25), (a, :thin, 25), (a, :thin, 25)]
}

// A has milk for two, and two lambs beside her. This is what becomes of them, and of her third.
fn with_a_third(place: Place, is_own_flock: Bool) -> List<(EweId?, Int)> {
  settled = Left { mother: a, place: :beside(a) }
  lambs = [settled, settled, Left { mother: a, place }]
  shed = at_dawn([:willing, :stranger], lambs, is_own_flock: is_own_flock)
  grown_lambs(shed).map(grown => (grown.raised_by, grown.kilos))
}

test "only on a flock's night does a lamb under the lamp take the bottle rather than a full ewe" {
  expect with_a_third(:lamp, true) == [(a, 32), (a, 32), (none, 21)]
  expect with_a_third(:lamp, false) == [(a, 25), (a, 25), (a, 25)]
}

test "on a flock's night, a lamb that's in the straw still crowds a full ewe" {
  expect with_a_third(:beside(each(a, b)), true) == [(a, 25), (a, 25), (a, 25)]
}

test "on a flock's night, the oldest lamb under the lamp goes to a willing ewe who has room" {
  settled = [a, a, b].map(ewe => Left { mother: ewe, place: :beside(ewe) })
  extra = Left { mother: a, place: :lamp }
  shed = at_dawn([:willing, :willing], settled + [extra, extra], is_own_flock: true)
  expect grown_lambs(shed).map(grown => grown.raised_by) == [a, a, b, b, none]
}

expect [0, 6, 7, 8, 9, 10].map(thriving => stars(thriving, 10)) == [0, 0, 1, 1, 2, 3]
