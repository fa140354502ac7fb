// The ewes of a flock that's kept from year to year, and how each year's night is dealt.
import json { Json }
import random
import ./ewe { Ewe, Face }
import ./nights { Night, Slot }
import ./nose { Temper }
import ./scent { Scent }
import ./shed { Shed }
import ./udder { Feeds }

pub const fewest_ewes = 6
pub const most_ewes = 10

const hours = 7
const bottles = 4

// Ewes are due far enough apart for triplets, and the last of those comes within four hours.
const first_due = 3
const minutes_between_ewes = 6
const later_dues = List.filled_by(38, i => first_due + (i + 1) * minutes_between_ewes)

// A flock has at most eight founders and eight kept lambs, which leaves names for thirty lambs.
const most_taken_names = 16

const lamb_names: List<Text> = nights.lamb_names + [
  "Bay", "Bria", "Cob", "Dew", "Elm", "Fern", "Fay", "Hob", "Jo", "Liv", "May", "Nan", "Pia", "Rye",
  "Sage", "Tess", "Twig", "Viv", "Win", "Yew", "Zoe", "Bee",
]

pub type Litter = Int where 1 <= it <= 3

pub data Mothers is Json { born_to: Text, raised_by: Text }

// A ewe of the flock. Only her milk ever changes, and a founder has no mothers on record.
pub data Member is Json {
  name: Text,
  face: Face,
  temper: Temper,
  litter: Litter,
  milk: Feeds,
  mothers: Mothers? = none,
}

// As she comes into the shed, with an empty udder and knowing no smell.
pub fn Member.as_ewe(self, scent: Scent) -> Ewe { Ewe(@name, @face, scent, @temper, @milk) }

pub fn founders(seed: Int) -> List<Member> {
  var dice = random.new(seed)
  rota = Night.rush.rota()
  ewes = nights.deal_ewes(edit dice, rota)
  List.filled_by(rota.size, id => Member {
    name: ewes[id].name,
    face: ewes[id].face,
    temper: ewes[id].nose.temper,
    litter: rota[id].litter,
    milk: rota[id].feeds,
  })
}

// All that it takes to deal one year's night.
pub data Spring is Json {
  // This isn't a `Flock`, but its seed, by which it's known. Saved nights have it under this name.
  flock: Int,
  year: Int,

  // These are in the order that they lie.
  ewes: List<Member>,

  // These are the names of every ewe that the flock has had.
  taken_names: List<Text>,
} where fewest_ewes <= ewes.size <= most_ewes and taken_names.size <= most_taken_names

pub fn Spring.begin(self) -> Shed {
  seed = random.stream(@flock, @year).below(1_000_000_000)
  var dice = random.new(seed)
  var dues = [first_due] + dice.sample(later_dues, @ewes.size - 1)
  dice.shuffle(edit dues)
  turns = nights.deal_turns(edit dice, @ewes.size)

  var ewes = List<Ewe>(), rota = List<Slot>()
  for id, member in @ewes {
    ewes.push(member.as_ewe(nights.deal_smell(edit dice, turns[id])))
    rota.push(Slot { due: dues[id], litter: member.litter, feeds: member.milk })
  }

  free_names = lamb_names.filter(name => not @taken_names.has(name))
  births = nights.deal_births(edit dice, rota, ewes, free_names)
  Shed(ewes, births, hours * 60, bottles, seed, is_own_flock: true)
}
