// The pens. Out in the open the straw smells of everyone, so only a penned ewe has bedding to lend.
import ./lamb { EweId }

pub const pen_count = 3

// Fresh straw takes this long to smell of the ewe who's standing in it.
pub const soaking_minutes = 15

pub type PenId = Int where 0 <= it < pen_count

data Stay { ewe: EweId, fresh_straw_at: Int }

pub type Pens { stays: List<Stay?> }
  claim @stays.size == pen_count

  // No ewe is in two pens.
  claim every pen, stay in @stays {
    every other in 0..pen { stay is none or @stays[other]?.ewe != stay?.ewe }
  }

pub fn Pens.new() -> Pens { Pens { stays: List.filled(pen_count, none) } }

pub fn Pens.occupant(self, pen: PenId) -> EweId? { @stays[pen]?.ewe }

pub fn Pens.pen_of(self, ewe: EweId) -> PenId? { @stays.find_where(stay => stay?.ewe == ewe) }

pub fn Pens.holds(self, ewe: EweId) -> Bool {
  claim result == any pen in 0..pen_count { @occupant(pen) == ewe }

  @pen_of(ewe) is not none
}

pub fn Pens.free_pen(self) -> PenId? { @stays.find_where(stay => stay is none) }

// The minutes until her bedding is ready, or none if she isn't in a pen.
pub fn Pens.wait_for_bedding(self, ewe: EweId, minute: Int) -> Int? {
  stay = try @stays[try @pen_of(ewe)]
  max(stay.fresh_straw_at + soaking_minutes - minute, 0)
}

// Puts her in this pen on fresh straw, and takes her out of any other.
pub fn Pens.bed_down(edit self, ewe: EweId, pen: PenId, minute: Int) {
  @turn_out(ewe)
  @stays[pen] = Stay { ewe, fresh_straw_at: minute }
}

pub fn Pens.take_bedding(edit self, ewe: EweId, minute: Int) {
  if @pen_of(ewe) is some(pen) { @bed_down(ewe, pen, minute) }
}

pub fn Pens.turn_out(edit self, ewe: EweId) {
  if @pen_of(ewe) is some(pen) { @stays[pen] = none }
}
