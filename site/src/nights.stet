// The nights that can be played. Each has a fixed rota of births, and a seed deals out the rest:
// who lies where, what each smells of, and how fussy she is.
import json { Json }
import random { Rng }
import ./ewe { Ewe, Face }
import ./nose { Temper }
import ./scent { Scent }
import ./shed { Birth, Shed }
import ./udder { Feeds }

pub table Night | title: Str      | hours: Int | bottles: Size {
  quiet         | "A quiet start" | 5          | 3
  rush          | "The rush"      | 6          | 3
  moon          | "Full moon"     | 7          | 4
}

pub Night is Json

pub const dawn_hour = 5

const minutes_between_twins = 2

// The ewes' scents lie round a ring, and each lamb is born smelling a little way from its mother.
const ring_radius = 640.0
const newborn_distance = 340.0

const ewe_names: List<Text> = [
  "Maud", "Nell", "Agnes", "Bess", "Clara", "Dilys", "Edith", "Flora", "Greta", "Hattie", "Isla",
  "Morag", "Olive", "Peggy", "Rhona", "Tilda",
]

pub const lamb_names: List<Text> = [
  "Pip", "Dot", "Fig", "Bo", "Tuck", "Wren", "Moss", "Nib", "Kit", "Bean", "Bud", "Jet", "Oat",
  "Sid", "Tam", "Una", "Zip", "Gus", "Ivy", "Lark", "Pod", "Rue", "Ash", "Midge",
]

// One ewe's part in a night: the minute she's due, her litter's size, and how many she can feed.
pub data Slot { due: Int, litter: Size, feeds: Feeds }

fn slot(due: Int, litter: Size, feeds: Feeds) -> Slot { Slot { due, litter, feeds } }

// Every rota has exactly enough milk for its lambs, though not in the right udders.
pub fn Night.rota(self) -> List<Slot> {
  match self {
    :quiet => [
      slot(3, 1, 2), slot(30, 2, 1), slot(95, 2, 2), slot(130, 3, 2), slot(165, 1, 2),
      slot(215, 1, 1),
    ]
    :rush => [
      slot(3, 1, 3), slot(20, 3, 2), slot(28, 2, 2), slot(70, 2, 0), slot(115, 1, 2),
      slot(122, 3, 2), slot(128, 2, 2), slot(165, 1, 2),
    ]
    :moon => [
      slot(3, 1, 3), slot(9, 3, 2), slot(15, 2, 0), slot(85, 3, 1), slot(90, 1, 3), slot(96, 2, 2),
      slot(102, 3, 2), slot(175, 1, 2), slot(182, 2, 2), slot(225, 1, 2),
    ]
  }
}

pub fn Night.ewe_count(self) -> Int { @rota().size }

pub fn Night.lamb_count(self) -> Int { @rota().sum(slot => slot.litter) }

pub fn Night.begin(self, seed: Int) -> Shed {
  var dice = random.new(seed)
  var rota = @rota()
  dice.shuffle(edit rota)
  ewes = deal_ewes(edit dice, rota)
  births = deal_births(edit dice, rota, ewes, lamb_names)
  Shed(ewes, births, @hours * 60, @bottles, seed)
}

pub fn deal_ewes(edit dice: Rng, rota: [Slot]) -> List<Ewe> {
  names = dice.sample(ewe_names, rota.size)
  turns = deal_turns(edit dice, rota.size)

  var ewes = List<Ewe>()
  for id, slot in rota {
    smell = deal_smell(edit dice, turns[id])
    face = Face.all[(id + id / 2) % Face.all.size]
    ewes.push(Ewe(names[id], face, smell, Temper.all[dice.below(Temper.all.size)], slot.feeds))
  }

  ewes
}

// Where each ewe's scent lies on the ring, as a fraction of a whole turn.
pub fn deal_turns(edit dice: Rng, ewes: Size) -> List<F64> {
  var turns = List.filled_by(ewes, i => F64(i) / F64(ewes))
  dice.shuffle(edit turns)
  turns
}

pub fn deal_smell(edit dice: Rng, turn: F64) -> Scent {
  scent.plain.step(ring_radius, turn + dice.float() * 0.02)
}

pub fn deal_births(edit dice: Rng, rota: [Slot], ewes: [Ewe], free_names: [Text]) -> List<Birth> {
  names = dice.sample(free_names, rota.sum(slot => slot.litter))
  var births = List<Birth>()
  for mother, slot in rota {
    first_turn = dice.float()
    for order in 0..slot.litter {
      coat = ewes[mother].scent.step(newborn_distance, first_turn + F64(order) / 3.0)
      minute = slot.due + order * minutes_between_twins
      births.push(Birth { name: names[births.size], mother, minute, coat })
    }
  }

  births.sorted_by(birth => birth.minute)
}
