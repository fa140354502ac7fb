// Small sheds for tests, whose numbers are easy to work with by hand.
import random { Rng }
import ./ewe { Ewe, Face }
import ./lamb { EweId, Place }
import ./nose { Temper }
import ./scent { Scent }
import ./shed { Birth, Shed }
import ./shepherds { run_until }
import ./spring { Member, Spring }
import ./udder { Feeds }

pub const maud = 0
pub const nell = 1
pub const pip = 0
pub const dot = 1
pub const fig = 2

// Maud has twins, Pip and Dot, and milk for one. Nell has Fig an hour in, and milk for two.
pub fn two_ewes(seed: Int = 0) -> Shed {
  ewes: List<Ewe> = [
    Ewe("Maud", :white, Scent { x: -400, y: 0 }, :steady, 1),
    Ewe("Nell", :black, Scent { x: 400, y: 0 }, :steady, 2),
  ]

  births: List<Birth> = [
    Birth { name: "Pip", mother: maud, minute: 1, coat: Scent { x: -400, y: 400 } },
    Birth { name: "Dot", mother: maud, minute: 3, coat: Scent { x: -400, y: -400 } },
    Birth { name: "Fig", mother: nell, minute: 60, coat: Scent { x: 800, y: 0 } },
  ]

  Shed(ewes, births, 400, 2, seed)
}

// With both ewes in pens, no lamb wanders.
pub fn two_penned_ewes() -> Shed {
  var shed = two_ewes()
  _ = shed.attempt(:pen(maud, 0))
  _ = shed.attempt(:pen(nell, 1))
  shed
}

// Dot has come from the far side of the map, and Nell, who is fussy, has just finished licking it.
// That leaves it 551 from her own smell, so there's a gap between the two circles that she accepts.
pub fn far_lamb_licked() -> Shed {
  ewes: List<Ewe> = [
    Ewe("Maud", :white, Scent { x: -640, y: 0 }, :steady, 1),
    Ewe("Nell", :black, Scent { x: 640, y: 0 }, :fussy, 2),
  ]

  births: List<Birth> = [
    Birth { name: "Pip", mother: maud, minute: 1, coat: Scent { x: -640, y: 340 } },
    Birth { name: "Dot", mother: maud, minute: 2, coat: Scent { x: -980, y: 0 } },
    Birth { name: "Fig", mother: nell, minute: 3, coat: Scent { x: 640, y: 340 } },
  ]

  var shed = Shed(ewes, births, 400, 2, 0)
  _ = shed.attempt(:pen(maud, 0))
  _ = shed.attempt(:pen(nell, 1))
  run_until(edit shed, 3)
  _ = shed.attempt(:carry(dot, :beside(nell)))
  run_until(edit shed, 14)
  shed
}

// How a ewe stands to a lamb that smells of nothing. A willing one can feed two, a dry one accepts
// its smell, and a stranger has milk but refuses it.
pub type Standing = willing | dry | stranger

pub fn ewes_by(standings: [Standing]) -> List<Ewe> {
  List.filled_by(standings.size, id => {
    smell = Scent { x: if standings[id] == :stranger { 900 } else { 0 }, y: 0 }
    Ewe("Ewe {id}", :white, smell, :steady, if standings[id] == :dry { 0 } else { 2 })
  })
}

pub data Left { mother: EweId, place: Place, empty_minutes: Int = 0 }

// A shed at dawn with these lambs in it, oldest first. They smell of nothing, and have spent the
// night under the lamp, on bottles. Each ewe needs to have borne one, or she has learned no smell.
pub fn at_dawn(standings: [Standing], lambs: [Left], is_own_flock: Bool = false) -> Shed {
  births = List.filled_by(lambs.size, id => {
    Birth { name: "Lamb {id}", mother: lambs[id].mother, minute: 1, coat: scent.plain }
  })

  var shed = Shed(ewes_by(standings), births, 150, 100, 0, is_own_flock: is_own_flock)
  while not shed.is_dawn() {
    for id in shed.lamb_ids() {
      _ = shed.attempt(:carry(id, if shed.minute == 149 { lambs[id].place } else { :lamp }))
      if shed.lambs[id].empty_minutes == lambs[id].empty_minutes { _ = shed.attempt(:bottle(id)) }
    }

    shed.tick()
  }

  shed
}

fn spring_of(seed: Int, take ewes: List<Member>) -> Spring {
  Spring { flock: seed, year: 5, taken_names: ewes.map(ewe => ewe.name), ewes }
}

fn any_member(edit dice: Rng, id: Int, litter: spring.Litter, milk: Feeds) -> Member {
  temper = Temper.all[dice.below(3)]
  Member { name: "Ewe {id}", face: Face.all[id % 4], temper, litter, milk }
}

// A flock of any size, with any litters and any milk.
pub fn any_spring(seed: Int) -> Spring {
  var dice = random.new(seed)
  ewes = List.filled_by(dice.between(6, 10), id => {
    (litter, milk) = (dice.between(1, 3), dice.between(0, 3))
    any_member(edit dice, id, litter, milk)
  })

  spring_of(seed, ewes)
}

// Ten ewes who each bear three, with milk for 25 in all.
pub fn largest_spring(seed: Int) -> Spring {
  var dice = random.new(seed)
  spring_of(seed, List.filled_by(10, id => any_member(edit dice, id, 3, 2 + id % 2)))
}

// In pixels, this is far too long a drag to be taken for a slip.
pub const long_drag = 200.0
