// The sentences that the page shows.
import ./lamb { EweId }
import ./nights { dawn_hour }
import ./shed { Shed }

// The time on the shed's clock, such as "11:05 pm".
pub fn clock(shed: Shed, minute: Int) -> Text {
  of_day = (dawn_hour * 60 - shed.dawn + minute).floor_mod(24 * 60)
  half = if of_day < 12 * 60 { "am" } else { "pm" }
  "{(of_day / 60 + 11) % 12 + 1}:{(of_day % 60).zero_pad(2)} {half}"
}

// A few words for a ewe's tag.
pub fn milk_status(shed: Shed, ewe: EweId) -> Text {
  if not shed.ewes[ewe].has_lambed() { return "due {due_time(shed, ewe)}" }
  spare = shed.spare_milk(ewe)
  if shed.ewes[ewe].udder.feeds == 0 { return "has no milk" }
  if spare > 0 { return "room for {spare}" }
  if spare < 0 { "{-spare} too many" } else { "just enough" }
}

fn due_time(shed: Shed, ewe: EweId) -> Text {
  birth = shed.births.first_where(birth => birth.mother == ewe) else panic("every ewe is in lamb")
  clock(shed, birth.minute)
}
