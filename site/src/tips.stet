// The things that the old shepherd can advise, and the chore that each calls for.
import ./chores { Chore }
import ./lamb { EweId, LambId }
import ./shed { Shed }

pub type Tip =
  | introduce(LambId, EweId)
  | guard(EweId)
  | reunite(LambId, EweId)
  | rub(LambId, EweId)
  | pen_for_bedding(LambId, EweId)
  | free_pen(EweId)
  | bottle(LambId)
  | set_aside(LambId)
  | await_straw(LambId, EweId)
  | await_pen(LambId, EweId)
  | leave_be
  | too_late

// The chore that follows a tip, if there's more to do than wait.
pub fn Tip.chore(self, shed: Shed) -> Chore? {
  match self {
    :introduce(lamb, ewe) | :reunite(lamb, ewe) => :carry(lamb, :beside(ewe))
    :guard(ewe) | :pen_for_bedding(_, ewe) => :pen(ewe, try shed.pens.free_pen())
    :rub(lamb, ewe) => :rub(lamb, ewe)
    :free_pen(ewe) => :turn_out(ewe)
    :bottle(lamb) => :bottle(lamb)
    :set_aside(lamb) => :carry(lamb, :lamp)
    :await_straw(_, _) | :await_pen(_, _) | :leave_be | :too_late => none
  }
}

pub fn Tip.lamb(self) -> LambId? {
  match self {
    :introduce(lamb, _) | :reunite(lamb, _) | :rub(lamb, _) | :bottle(lamb) => lamb
    :pen_for_bedding(lamb, _) | :await_straw(lamb, _) | :await_pen(lamb, _) => lamb
    :set_aside(lamb) => lamb
    :guard(_) | :free_pen(_) | :leave_be | :too_late => none
  }
}

pub fn Tip.ewe(self) -> EweId? {
  match self {
    :introduce(_, ewe) | :reunite(_, ewe) | :rub(_, ewe) | :guard(ewe) | :free_pen(ewe) => ewe
    :pen_for_bedding(_, ewe) | :await_straw(_, ewe) | :await_pen(_, ewe) => ewe
    :bottle(_) | :set_aside(_) | :leave_be | :too_late => none
  }
}
