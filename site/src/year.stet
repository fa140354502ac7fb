// A settled year of a flock, and what can be done with its ewes and lambs in autumn.
import json { Json }
import ./ewe { Ewe }
import ./flock_book { LambSummer }
import ./lamb { EweId, LambId }
import ./scent { Scent }
import ./shed { Shed }
import ./spring { Member, Mothers, Spring, fewest_ewes, most_ewes }
import ./udder { Feeds }

pub const most_kept = 2

// The ewes are as they were that spring, with their scents. The results are kept and not the moves,
// so that no later change to the rules can alter them.
pub data Year is Json { ewes: List<Member>, scents: List<Scent>, lambs: List<LambSummer> }
  where fewest_ewes <= ewes.size <= most_ewes
    and scents.size == ewes.size
    and lambs.size <= 3 * ewes.size
    and lambs.all(lamb => has_mothers_among(ewes, lamb))

fn has_mothers_among(ewes: [Member], lamb: LambSummer) -> Bool {
  lamb.grown.birth_mother < ewes.size and match lamb.grown.raised_by {
    some(ewe) => ewe < ewes.size and ewes[ewe].milk > 0
    none => lamb.grown.outcome == :bottle_fed
  }
}

pub data Choice is Json { kept: List<LambId> = [], sold: List<EweId> = [] }

pub type Objection = unknown_animal | did_not_thrive(LambId) | too_many_kept | too_few | too_many

// The year that this spring's shed comes to.
pub fn at_dawn(dealt: Spring, shed: Shed) -> Year {
  require shed.is_dawn()
  claim result.ewes == dealt.ewes and result.lambs.size == shed.lambs.size
  claim every id, lamb in result.lambs { lamb.grown.birth_mother == shed.births[id].mother }

  Year {
    ewes: dealt.ewes,
    scents: shed.ewes.map(ewe => ewe.scent),
    lambs: flock_book.lamb_summers(shed),
  }
}

pub fn Year.ewes_at_grass(self) -> List<Ewe> {
  List.filled_by(@ewes.size, id => @ewes[id].as_ewe(@scents[id]))
}

pub fn Year.has_thrived(self, lamb: LambId) -> Bool { @lambs[lamb].grown.outcome == :thriving }

pub fn Year.thriving(self) -> List<LambId> { ids(@lambs.size).filter(id => @has_thrived(id)) }

fn ids(count: Size) -> List<Size> { List.filled_by(count, id => id) }

pub fn Year.raised(self, ewe: EweId) -> Size { @lambs.count(lamb => lamb.grown.raised_by == ewe) }

pub fn next_milk(milk: Feeds, raised: Size) -> Feeds {
  require milk > 0 or raised == 0
  claim (result == milk - 1) == (raised >= 3 or raised > milk)
  claim (result == milk + 1) == (milk < 3 and (raised == 0 or raised < milk))
  claim milk - 1 <= result <= milk + 1

  // No ewe stays dry, and none goes dry unless she was given more lambs than she could feed.
  claim if result == 0 { milk == 1 and raised > 1 }

  if raised >= 3 or raised > milk { return milk - 1 }
  if raised == 0 or raised < milk { min(milk + 1, 3) } else { milk }
}

pub fn Year.wintered(self, id: EweId) -> Member {
  require id < @ewes.size

  Member { ..@ewes[id], milk: next_milk(@ewes[id].milk, @raised(id)) }
}

// The ewe that this lamb would be next spring.
pub fn Year.grown_up(self, id: LambId) -> Member {
  require id < @lambs.size and @has_thrived(id)
  claim takes_after(result, self, @lambs[id])
  claim @lambs[id].grown.raised_by is some(ewe) and result.milk == @ewes[ewe].milk

  lamb = @lambs[id]
  mother = @ewes[lamb.grown.birth_mother]
  raiser = @ewes[lamb.grown.raised_by else panic("a lamb that thrived was raised by a ewe")]
  Member {
    name: lamb.name,
    face: mother.face,
    litter: mother.litter,
    temper: raiser.temper,
    milk: raiser.milk,
    mothers: Mothers { born_to: mother.name, raised_by: raiser.name },
  }
}

// Whether this ewe is that lamb, which thrived in that year, and has what she should of each
// mother.
pub spec fn takes_after(ewe: Member, year: Year, lamb: LambSummer) -> Bool {
  lamb.grown.outcome == :thriving
    and ewe.name == lamb.name
    and ewe.mothers is some(mothers)
    and year.ewes.get(lamb.grown.birth_mother) is some(mother)
    and (mothers.born_to == mother.name and ewe.face == mother.face and ewe.litter == mother.litter)
    and lamb.grown.raised_by is some(id)
    and year.ewes.get(id) is some(raiser)
    and (mothers.raised_by == raiser.name and ewe.temper == raiser.temper)
}

pub fn Year.unsold(self, choice: Choice) -> List<EweId> {
  ids(@ewes.size).filter(id => not choice.sold.has(id))
}

pub fn Year.kept(self, choice: Choice) -> List<LambId> {
  @thriving().filter(id => choice.kept.has(id))
}

pub fn Year.next_ewes(self, choice: Choice) -> List<Member> {
  @unsold(choice).map(id => @wintered(id)) + @kept(choice).map(id => @grown_up(id))
}

// What's wrong with this choice, or none if it can be confirmed.
pub fn Year.objection(self, choice: Choice) -> Objection? {
  claim (result is none)
    == (choice.kept.size <= 2
      and (every lamb in choice.kept {
        lamb < @lambs.size and @lambs[lamb].grown.outcome == :thriving
      })
      and (every ewe in choice.sold { ewe < @ewes.size })
      and 6 <= @next_ewes(choice).size <= 10)

  if choice.kept.any(id => id >= @lambs.size) or choice.sold.any(id => id >= @ewes.size) {
    return :unknown_animal
  }

  if choice.kept.first_where(id => not @has_thrived(id)) is some(id) { return :did_not_thrive(id) }
  if choice.kept.size > most_kept { return :too_many_kept }
  ewes = @unsold(choice).size + @kept(choice).size
  if ewes < fewest_ewes { return :too_few }
  if ewes > most_ewes { :too_many } else { none }
}
