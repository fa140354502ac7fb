// What an old hand would do next.
import ./chores { Chore }
import ./lamb { EweId, LambId, Place }
import ./matching
import ./reception
import ./shed { Shed }
import ./short_milk
import ./summer { Grown, setback_minutes }

pub type Tip =
  | introduce(LambId, EweId)
  | guard(EweId)
  | reunite(LambId, EweId)
  | rub(LambId, EweId)
  | pen_for_bedding(LambId, EweId)
  | free_pen(EweId)
  | bottle(LambId)
  | set_aside(LambId)
  | await_straw(LambId, EweId)
  | await_pen(LambId, EweId)
  | leave_be
  | too_late

const nearly_empty = 10

// That's time to carry every lamb of the largest flock to the lamp, one a minute.
const closing_minutes = 30

// No minute needs nearly so many. It's here so that looking ahead is sure to end.
const most_chores_a_minute = 300

// The most pressing thing, or none if all's well for now.
pub fn tip(shed: Shed) -> Tip? {
  if not shed.is_own_flock { return weighed_tip(shed) }
  tips = tips_by_urgency(shed)
  if shed.dawn - shed.minute > closing_minutes { return tips.first() }

  // A crowd costs a ewe some of next year's milk, so toward dawn she'll have none, and start none.
  if one_too_many(shed) is some(lamb) { return :set_aside(lamb) }
  tips.first_where(tip => {
    var after = copy shed
    if tip.chore(shed) is some(chore) { _ = after.attempt(chore) }
    one_too_many(after) is none
  })
}

// What she'd say without looking ahead.
pub fn routine_tip(shed: Shed) -> Tip? { tips_by_urgency(shed).first() }

// On a single night she plays on to dawn in her head, by her routine and by doing nothing more, and
// takes the better way. That way is still open after its first step, so a player who goes on
// following her ends no worse than by either.
fn weighed_tip(shed: Shed) -> Tip? {
  routine = routine_tip(shed)
  if routine is none and shed.lambs.size < shed.births.size { return none }
  by_routine = flock_by_routine(shed)
  if is_all_well(shed, by_routine) { return routine }
  left_alone = flock_if_left_alone(shed)
  if worth(by_routine) > worth(left_alone) { return routine }
  if is_all_well(shed, left_alone) { return :leave_be }
  last_resort(shed, left_alone) else Tip.too_late
}

// One move that improves on this flock with no more moves after it.
fn last_resort(shed: Shed, left_alone: [Grown]) -> Tip? {
  var tips = tips_by_urgency(shed)
  for id, lamb in shed.lambs {
    if left_alone[id].outcome == :thriving { continue }
    willing = shed.ewe_ids().filter(ewe => shed.ewes[ewe].accepts(lamb))
    tips.append(willing.map(ewe => Tip.reunite(id, ewe)) + [Tip.set_aside(id)])
  }

  tips.first_where(tip => {
    var after = copy shed
    is_done = tip.chore(shed) is some(chore) and after.attempt(chore) is none
    is_done and worth(flock_if_left_alone(after)) > worth(left_alone)
  })
}

// Lambs that thrive come first, and then those that were set back but have milk enough.
fn worth(flock: [Grown]) -> (Int, Int) {
  (summer.thriving_count(flock), flock.count(grown => grown.outcome == :set_back))
}

// The flock, if all that her routine calls for in each minute is done before the next.
fn flock_by_routine(shed: Shed) -> List<Grown> {
  var ahead = copy shed
  while not ahead.is_dawn() {
    for _ in 0..most_chores_a_minute {
      chore = routine_tip(ahead)?.chore(ahead) else break
      _ = ahead.attempt(chore)
    }

    ahead.tick()
  }

  summer.flock(ahead)
}

fn tips_by_urgency(shed: Shed) -> List<Tip> {
  homes = matching.homes(shed)
  outlook = short_milk.outlook(shed, homes)
  var tips = shed.lamb_ids().filter_map(id => next_step(shed, id, try homes[id]))
  for id in outlook.lambs_for_the_lamp() {
    if shed.lambs[id].place != :lamp { tips.push(:set_aside(id)) }
  }

  if shed.bottles > 0 {
    for id, lamb in shed.lambs {
      if lamb.belly < nearly_empty and outlook.may_have_a_bottle(id) { tips.push(:bottle(id)) }
    }
  }

  // With the pens full, a ewe can only go in if another who has no need of hers comes out.
  if shed.pens.free_pen() is none and tips.any(needs_pen) {
    tips = tips.filter_map(without_a_pen)
    if idle_ewe(shed, homes) is some(ewe) { tips.push(:free_pen(ewe)) }
  }

  tips.sorted_by(urgency)
}

// A lamb in the straw that would end up in a crowd, if the rest of the night were left alone. A
// stray goes before one that's with its ewe, and a younger lamb before an older.
fn one_too_many(shed: Shed) -> LambId? {
  flock = flock_if_left_alone(shed)
  crowded =
    shed.lamb_ids().filter(id => flock[id].outcome == :thin and shed.lambs[id].place != :lamp)
  crowded.min_by(
    id => (shed.lambs[id].place == flock[id].raised_by.map(ewe => Place.beside(ewe)), -id)
  )
}

// A night that's left alone always goes the same way, so this plays the rest of it to see.
fn flock_if_left_alone(shed: Shed) -> List<Grown> {
  var left_alone = copy shed
  while not left_alone.is_dawn() { left_alone.tick() }
  summer.flock(left_alone)
}

// The chore that follows a tip, if there's more to do than wait.
pub fn Tip.chore(self, shed: Shed) -> Chore? {
  match self {
    :introduce(lamb, ewe) | :reunite(lamb, ewe) => :carry(lamb, :beside(ewe))
    :guard(ewe) | :pen_for_bedding(_, ewe) => :pen(ewe, try shed.pens.free_pen())
    :rub(lamb, ewe) => :rub(lamb, ewe)
    :free_pen(ewe) => :turn_out(ewe)
    :bottle(lamb) => :bottle(lamb)
    :set_aside(lamb) => :carry(lamb, :lamp)
    :await_straw(_, _) | :await_pen(_, _) | :leave_be | :too_late => none
  }
}

pub fn Tip.lamb(self) -> LambId? {
  match self {
    :introduce(lamb, _) | :reunite(lamb, _) | :rub(lamb, _) | :bottle(lamb) => lamb
    :pen_for_bedding(lamb, _) | :await_straw(lamb, _) | :await_pen(lamb, _) => lamb
    :set_aside(lamb) => lamb
    :guard(_) | :free_pen(_) | :leave_be | :too_late => none
  }
}

pub fn Tip.ewe(self) -> EweId? {
  match self {
    :introduce(_, ewe) | :reunite(_, ewe) | :rub(_, ewe) | :guard(ewe) | :free_pen(ewe) => ewe
    :pen_for_bedding(_, ewe) | :await_straw(_, ewe) | :await_pen(_, ewe) => ewe
    :bottle(_) | :set_aside(_) | :leave_be | :too_late => none
  }
}

// Plays on to this minute, and follows every tip as it comes.
pub fn follow_until(edit shed: Shed, minute: Int, adviser: fn(Shed) -> Tip? = tip) {
  while shed.minute < min(minute, shed.dawn) {
    if adviser(shed)?.chore(shed) is some(chore) { _ = shed.attempt(chore) }
    shed.tick()
  }
}

// Whether every lamb that can still thrive will do so with no more help.
pub fn can_wait_for_dawn(shed: Shed) -> Bool { is_all_well(shed, flock_if_left_alone(shed)) }

fn is_all_well(shed: Shed, flock: [Grown]) -> Bool {
  for id, grown in flock {
    is_set_back = shed.lambs.get(id) is some(lamb) and lamb.empty_minutes >= setback_minutes
    if grown.outcome != if is_set_back { :set_back } else { :thriving } { return false }
  }

  true
}

fn next_step(shed: Shed, id: LambId, home: EweId) -> Tip? {
  (lamb, ewe) = (shed.lambs[id], shed.ewes[home])
  is_together = lamb.place == :beside(home)
  if ewe.accepts(lamb) {
    return if is_together { none } else { :reunite(id, home) }
  }

  if reception.can_learn(shed, home, id) {
    if not is_together { return :introduce(id, home) }
    return if lamb.activity == :waiting and not shed.pens.holds(home) { :guard(home) } else { none }
  }

  wait = shed.pens.wait_for_bedding(home, shed.minute) else return :pen_for_bedding(id, home)
  if wait == 0 { :rub(id, home) } else { :await_straw(id, home) }
}

// A penned ewe who already accepts every lamb that's meant for her, with its bedding and without.
fn idle_ewe(shed: Shed, homes: [EweId?]) -> EweId? {
  shed.ewe_ids().filter(ewe => shed.pens.holds(ewe)).first_where(ewe => {
    meant = shed.lamb_ids().filter(id => homes[id] == ewe).map(id => shed.lambs[id])
    meant.all(lamb => shed.ewes[ewe].accepts(lamb) and shed.ewes[ewe].would_keep(lamb))
  })
}

fn needs_pen(tip: Tip) -> Bool { tip is :guard(_) | :pen_for_bedding(_, _) }

fn without_a_pen(tip: Tip) -> Tip? {
  match tip {
    :guard(_) => none
    :pen_for_bedding(lamb, ewe) => :await_pen(lamb, ewe)
    else => tip
  }
}

fn urgency(tip: Tip) -> Int {
  match tip {
    :introduce(_, _) | :reunite(_, _) => 0
    :rub(_, _) => 1
    :guard(_) | :pen_for_bedding(_, _) | :free_pen(_) => 2
    :bottle(_) | :set_aside(_) => 3
    :await_straw(_, _) | :await_pen(_, _) | :leave_be | :too_late => 4
  }
}
