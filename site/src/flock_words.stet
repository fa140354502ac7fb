// The sentences about a flock that's kept from year to year.
import ./lamb { EweId }
import ./own_flock { Flock, Refusal, last_year }
import ./spring { Member, Mothers, fewest_ewes, most_ewes }
import ./year { Choice, Objection, Year }

pub fn progress(flock: Flock) -> Text {
  if flock.is_finished() { return "Finished: {flock.total()} thrived in all." }
  season = if flock.summer() is none { "spring" } else { "summer" }
  so_far = if flock.years.is_empty() { "" } else { " {flock.total()} thrived so far." }
  "Year {flock.year()} of {last_year}, {season}.{so_far}"
}

pub table refusal(why: Refusal) -> Str {
  :other_flock       => "This is no longer the flock that the browser keeps, so nothing was changed."
  :already_settled   => "This year was already settled in another tab, so nothing was changed."
  :already_confirmed => "This autumn was already confirmed in another tab, so nothing was changed."
  :not_allowed       => "That choice isn't allowed, so nothing was changed."
}

pub fn outlook(ewes: [Member]) -> Text {
  "Next spring: {ewes.sum(ewe => Int(ewe.litter))} lambs, milk for {ewes.sum(ewe => Int(ewe.milk))}"
}

pub fn parentage(mothers: Mothers) -> Text {
  "Born to {mothers.born_to}, raised by {mothers.raised_by}."
}

// Why her milk changes over the winter, or doesn't.
pub fn milk_change(settled: Year, id: EweId) -> Text {
  (milk, next, raised) = (settled.ewes[id].milk, settled.wintered(id).milk, settled.raised(id))
  if milk == 0 { return "Up from 0: she was dry, and had a rest." }
  work = "she raised {if raised == 0 { "none" } else { "{raised}" }}"
  if next < milk {
    why = if raised > milk { "more than her milk" } else { "and that wears any ewe down" }
    return "Down from {milk}: {work}, {why}."
  }

  if next > milk { "Up from {milk}: {work}, and had milk to spare." } else { "No change: {work}." }
}

pub fn objection(settled: Year, choice: Choice, why: Objection) -> Text {
  ewes = settled.next_ewes(choice).size
  match why {
    :unknown_animal => "That isn't one of this year's flock."
    :did_not_thrive(lamb) => "{settled.lambs[lamb].name} didn't thrive, so can't be kept."
    :too_many_kept => "You can keep only two lambs. Let one go to keep another."
    :too_few => "A flock needs at least {fewest_ewes} ewes, and that leaves {ewes}. Sell fewer, or keep a lamb."
    :too_many =>
      "The shed holds {most_ewes} ewes, and that makes {ewes}. Sell a ewe, or keep fewer lambs."
  }
}

// The lambs that can't be kept, or none if all thrived.
pub fn poorly(settled: Year) -> Text? {
  names = settled.lambs.filter(lamb => lamb.grown.outcome != :thriving).map(lamb => lamb.name)
  if names.is_empty() { return none }
  "A thin, set back or bottle-fed lamb can't be kept: {names.join(", ")}."
}

pub fn total(flock: Flock) -> Text {
  "{flock.total().with_noun("lamb", "lambs")} thrived in {flock.years.size.with_noun("year", "years")}."
}

pub fn kept(settled: Year, choice: Choice) -> Text {
  "Kept: {names_or_nobody(settled.kept(choice).map(id => settled.lambs[id].name))}."
}

pub fn sold(settled: Year, choice: Choice) -> Text {
  "Sold: {names_or_nobody(choice.sold.map(id => settled.ewes[id].name))}."
}

fn names_or_nobody(names: [Text]) -> Text {
  if names.is_empty() { "nobody" } else { names.join(", ") }
}
