// Settled years for tests, which are written out by hand and not played.
import json
import ./flock_book { LambSummer }
import ./lamb { EweId }
import ./own_flock { Flock }
import ./scent
import ./spring { Member }
import ./summer { Grown, Outcome }
import ./year { Choice, Year }

pub const maud = 0
pub const nell = 1
pub const bess = 3

// The second lamb of the first year.
pub const wren = 1

// They have the litters and milk of any founders.
pub const founders: List<Member> = [
  Member { name: "Maud", face: :white, temper: :easy, litter: 1, milk: 3 },
  Member { name: "Nell", face: :black, temper: :fussy, litter: 3, milk: 2 },
  Member { name: "Agnes", face: :brown, temper: :steady, litter: 2, milk: 2 },
  Member { name: "Bess", face: :speckled, temper: :steady, litter: 2, milk: 0 },
  Member { name: "Clara", face: :white, temper: :fussy, litter: 1, milk: 2 },
  Member { name: "Dilys", face: :brown, temper: :easy, litter: 3, milk: 2 },
  Member { name: "Edith", face: :black, temper: :steady, litter: 2, milk: 2 },
  Member { name: "Flora", face: :speckled, temper: :easy, litter: 1, milk: 2 },
]

// Each ewe bears her litter, and the lambs fill each udder in turn. The first `thriving` thrive,
// and the rest are set back, or on the bottle once the milk has run out.
pub fn year_of(take ewes: List<Member>, thriving: Int, prefix: Str = "Lamb") -> Year {
  var born_to = List<EweId>(), raised_by = List<EweId>()
  for id, ewe in ewes {
    born_to.grow_by(ewe.litter, id)
    raised_by.grow_by(ewe.milk, id)
  }

  lambs = List.filled_by(born_to.size, id => {
    mother = copy raised_by.get(id)
    outcome: Outcome = if mother is none {
      :bottle_fed
    } else if id < thriving {
      :thriving
    } else {
      :set_back
    }

    grown = Grown {
      birth_mother: born_to[id],
      raised_by: mother,
      liters: if mother is none { 0 } else { 80 },
      outcome,
      was_set_back: outcome == :set_back,
      kilos: if outcome == :thriving { 32 } else if mother is none { 21 } else { 27 },
    }

    LambSummer { name: "{prefix}{id}", coat: scent.plain, grown, story: "A story." }
  })

  Year {
    scents: List.filled_by(ewes.size, id => scent.plain.step(640.0, F64(id) / 10.0)),
    ewes,
    lambs,
  }
}

// All 15 thrive. Wren was born to Nell, and raised by Maud.
pub fn best_first_year() -> Year {
  var year = year_of(founders, 15)
  year.lambs[wren].name = "Wren"
  year
}

// The flock of those founders, in the summer of that year.
pub fn first_summer() -> Flock { flock_after(best_first_year()) }

pub fn flock_after(first: Year) -> Flock {
  (ewes, years) = (json.encode(first.ewes), json.encode([first]))
  json.decode<Flock>(`{"seed":1,"founders":` + ewes + `,"years":` + years + `}`)
}

pub fn confirm(edit flock: Flock, choice: Choice) {
  flock.confirm(flock.seed, flock.year(), choice)
}

pub fn settle(edit flock: Flock, thriving: Int) {
  dealt = flock.spring()
  flock.settle(dealt, year_of(dealt.ewes, thriving, prefix: "Y{dealt.year}-"))
}

// That flock before its last night, when 15, 17, 16 and 20 have thrived. It will bear 19.
pub fn fifth_spring(third_year: Int = 16) -> Flock {
  var flock = first_summer()
  confirm(edit flock, Choice { kept: [wren, 2], sold: [bess] })
  for (thriving, choice) in [
    (17, Choice { kept: [0] }),
    (third_year, Choice {}),
    (20, Choice { kept: [0], sold: [9] }),
  ] {
    settle(edit flock, thriving)
    confirm(edit flock, choice)
  }

  flock
}
