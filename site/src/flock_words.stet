// The sentences about a flock that's kept from year to year.
import ./own_flock { Flock, Refusal, last_year }

// For the title screen.
pub fn progress(flock: Flock) -> Text {
  if flock.is_finished() { return "Finished: {flock.total()} thrived." }
  season = if flock.summer() is none { "spring" } else { "summer" }
  so_far = if flock.years.is_empty() { "" } else { " {flock.total()} thrived so far." }
  "Year {flock.year()} of {last_year}, {season}.{so_far}"
}

pub table refusal(why: Refusal) -> Str {
  :other_flock       => "This is no longer the flock that the browser keeps, so nothing was changed."
  :already_settled   => "This year was already settled in another tab, so nothing was changed."
  :already_confirmed => "This autumn was already confirmed in another tab, so nothing was changed."
  :not_allowed       => "That choice isn't allowed, so nothing was changed."
}
