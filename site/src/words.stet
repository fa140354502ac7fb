// The sentences that the page shows.
import ./nights { dawn_hour }
import ./shed { Shed }

// The time on the shed's clock, such as "11:05 pm".
pub fn clock(shed: Shed, minute: Int) -> Text {
  of_day = (dawn_hour * 60 - shed.dawn + minute).floor_mod(24 * 60)
  half = if of_day < 12 * 60 { "am" } else { "pm" }
  "{(of_day / 60 + 11) % 12 + 1}:{(of_day % 60).zero_pad(2)} {half}"
}
