// The sentences that the page shows.
import ./chores { Snag, bottle_milk }
import ./ewe { Ewe }
import ./lamb { EweId, LambId }
import ./nights { dawn_hour }
import ./pieces { Piece }
import ./shed { Shed }

// The time on the shed's clock, such as "11:05 pm".
pub fn clock(shed: Shed, minute: Int) -> Text {
  of_day = (dawn_hour * 60 - shed.dawn + minute).floor_mod(24 * 60)
  half = if of_day < 12 * 60 { "am" } else { "pm" }
  "{(of_day / 60 + 11) % 12 + 1}:{(of_day % 60).zero_pad(2)} {half}"
}

// A few words for a ewe's tag.
pub fn milk_status(shed: Shed, ewe: EweId) -> Text {
  if not shed.ewes[ewe].has_lambed() { return "due {due_time(shed, ewe)}" }
  spare = shed.spare_milk(ewe)
  if shed.ewes[ewe].udder.feeds == 0 { return "has no milk" }
  if spare > 0 { return "room for {spare}" }
  if spare < 0 { "{-spare} too many" } else { "just enough" }
}

pub fn due_time(shed: Shed, ewe: EweId) -> Text {
  birth = shed.births.first_where(birth => birth.mother == ewe) else panic("every ewe is in lamb")
  clock(shed, birth.minute)
}

pub fn lamb_names(shed: Shed, lambs: [LambId]) -> Text {
  if lambs.is_empty() { "none" } else { lambs.map(id => shed.lambs[id].name).join(", ") }
}

pub fn snag(shed: Shed, snag: Snag) -> Text {
  match snag {
    :night_is_over => "The night is over."
    :already_there => "That's done already."
    :not_lambed(ewe) => "{shed.ewes[ewe].name} hasn't lambed yet."
    :not_penned(ewe) => "Pen {shed.ewes[ewe].name} to get bedding that smells of her."
    :straw_too_fresh(ewe, minutes) => {
      "{shed.ewes[ewe].name}'s bedding needs {minutes.with_noun("more minute", "more minutes")}."
    }
    :no_bottles => "There are no bottles left."
    :not_hungry(lamb) => "{shed.lambs[lamb].name} is too full for a bottle."
    :pen_taken(ewe) => "{shed.ewes[ewe].name} is in that pen. Turn her out first."
    :not_penned_to_milk(ewe) => "Pen {shed.ewes[ewe].name} to milk her."
    :bottles_full => "All the bottles are full."
    :too_little_milk(ewe) => too_little_milk(shed.ewes[ewe])
  }
}

// It's no use waiting for a ewe whose udder can't hold a bottle's worth.
fn too_little_milk(ewe: Ewe) -> Text {
  if ewe.udder.room() < bottle_milk { return "{ewe.name} never has enough milk to fill a bottle." }
  "{ewe.name} has only {ewe.udder.stock()} ml of milk, and a bottle takes {bottle_milk} ml."
}

// For something that was put down where it does nothing.
pub table missed(piece: Piece) -> Str {
  :lamb(_)    => "Put a lamb down beside a ewe, or under the lamp."
  :ewe(_)     => "Lead a ewe into a pen, or out onto the straw."
  :bedding(_) => "Drop the bedding on a lamb to rub it in."
  :bottle     => "Drop the bottle on a lamb to feed it."
}
