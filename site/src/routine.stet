// The old shepherd's routine, which is what she'd advise on any night without looking ahead.
import ./lamb { EweId, LambId }
import ./matching
import ./reception
import ./shed { Shed }
import ./short_milk
import ./tips { Tip }

const nearly_empty = 10

pub fn tip(shed: Shed) -> Tip? { tips_by_urgency(shed).first() }

pub fn tips_by_urgency(shed: Shed) -> List<Tip> {
  homes = matching.homes(shed)
  outlook = short_milk.outlook(shed, homes)
  var tips = shed.lamb_ids().filter_map(id => next_step(shed, id, try homes[id]))
  for id in outlook.lambs_for_the_lamp() {
    if shed.lambs[id].place != :lamp { tips.push(:set_aside(id)) }
  }

  if shed.bottles > 0 {
    for id, lamb in shed.lambs {
      if lamb.belly < nearly_empty and outlook.may_have_a_bottle(id) { tips.push(:bottle(id)) }
    }
  }

  // With the pens full, a ewe can only go in if another who has no need of hers comes out.
  if shed.pens.free_pen() is none and tips.any(needs_pen) {
    tips = tips.filter_map(without_a_pen)
    if idle_ewe(shed, homes) is some(ewe) { tips.push(:free_pen(ewe)) }
  }

  tips.sorted_by(urgency)
}

fn next_step(shed: Shed, id: LambId, home: EweId) -> Tip? {
  (lamb, ewe) = (shed.lambs[id], shed.ewes[home])
  is_together = lamb.place == :beside(home)
  if ewe.accepts(lamb) {
    return if is_together { none } else { :reunite(id, home) }
  }

  if reception.can_learn(shed, home, id) {
    if not is_together { return :introduce(id, home) }
    return if lamb.activity == :waiting and not shed.pens.holds(home) { :guard(home) } else { none }
  }

  wait = shed.pens.wait_for_bedding(home, shed.minute) else return :pen_for_bedding(id, home)
  if wait == 0 { :rub(id, home) } else { :await_straw(id, home) }
}

// A penned ewe who already accepts every lamb that's meant for her, with its bedding and without.
fn idle_ewe(shed: Shed, homes: [EweId?]) -> EweId? {
  shed.ewe_ids().filter(ewe => shed.pens.holds(ewe)).first_where(ewe => {
    meant = shed.lamb_ids().filter(id => homes[id] == ewe).map(id => shed.lambs[id])
    meant.all(lamb => shed.ewes[ewe].accepts(lamb) and shed.ewes[ewe].would_keep(lamb))
  })
}

fn needs_pen(tip: Tip) -> Bool { tip is :guard(_) | :pen_for_bedding(_, _) }

fn without_a_pen(tip: Tip) -> Tip? {
  match tip {
    :guard(_) => none
    :pen_for_bedding(lamb, ewe) => :await_pen(lamb, ewe)
    else => tip
  }
}

fn urgency(tip: Tip) -> Int {
  match tip {
    :introduce(_, _) | :reunite(_, _) => 0
    :rub(_, _) => 1
    :guard(_) | :pen_for_bedding(_, _) | :free_pen(_) => 2
    :bottle(_) | :set_aside(_) => 3
    :await_straw(_, _) | :await_pen(_, _) | :leave_be | :too_late => 4
  }
}
