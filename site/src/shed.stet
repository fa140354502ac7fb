// The lambing shed through one night, a minute at a time.
import ./chores { Chore, Snag, bottle_milk }
import ./ewe { Ewe }
import ./lamb { Bedding, EweId, Lamb, LambId }
import ./pens { Pens }
import ./promises {
  are_shut_windows_kept, arrival, can_fill_bottle, could_stray, has_made_a_minutes_milk,
  has_only_given, has_received, have_made_milk, is_left_alone, is_penned_after, is_received,
  is_same_but, is_steady, is_tended, learns_by_licking, milk_beside,
}
import ./scent { Scent }
import ./wandering

const quiet_minutes = 60

// A lamb that is to be born tonight.
pub data Birth { name: Text, mother: EweId, minute: Int, coat: Scent }

pub type Event =
  | born(LambId)
  | learned(EweId, LambId)
  | refused(EweId, LambId)
  | adopted(EweId, LambId)
  | strayed(LambId, EweId)
  | hungry(LambId)

pub data Entry { minute: Int, event: Event }

pub type Shed {
  pub readonly minute: Int = 0,
  pub readonly seed: Int,
  pub readonly dawn: Int,
  pub readonly ewes: List<Ewe>,
  pub readonly births: List<Birth>,
  pub readonly lambs: List<Lamb> = [],
  pub readonly pens: Pens = Pens(),
  pub readonly diary: List<Entry> = [],

  // The full bottles on the shelf, now and as the night began, and how often one has been filled.
  pub readonly bottles: Size,
  pub readonly bottles_at_dusk: Size,
  refills: Int = 0,

  // In a flock that's kept from year to year, there may be more lambs than milk.
  pub readonly is_own_flock: Bool,
}
  // Each lamb's record names the ewe that bore it. Births are never rewritten, and no lamb is lost.
  claim @lambs.size <= @births.size
  claim every id, lamb in @lambs { lamb.birth_mother == @births[id].mother }
  claim every method { @births == old @births and @lambs.size >= old @lambs.size }

  // All the milk that the lambs have sucked, or that has filled a bottle, was given by the ewes.
  claim @lambs.sum(lamb => lamb.suckled) + 240 * @refills == @ewes.sum(ewe => ewe.udder.given)

  // There are never more bottles than the night began with.
  claim @bottles <= @bottles_at_dusk
  claim every method { @bottles_at_dusk == old @bottles_at_dusk }

// The births have to be in the order of their minutes.
pub fn Shed.new(
  take ewes: List<Ewe>,
  take births: List<Birth>,
  dawn: Int,
  bottles: Size,
  seed: Int,
  is_own_flock: Bool = false,
) -> Shed {
  require ewes.sum(ewe => ewe.udder.given) == 0
  require births.all(birth => birth.mother < ewes.size)
  claim result.bottles == bottles and result.bottles_at_dusk == bottles

  Shed { ewes, births, dawn, bottles, bottles_at_dusk: bottles, seed, is_own_flock }
}

pub fn Shed.is_dawn(self) -> Bool { @minute >= @dawn }

pub fn Shed.ewe_ids(self) -> List<EweId> { List.filled_by(@ewes.size, id => id) }

pub fn Shed.lamb_ids(self) -> List<LambId> { List.filled_by(@lambs.size, id => id) }

pub fn Shed.lambs_beside(self, ewe: EweId) -> List<LambId> {
  @lamb_ids().filter(id => @lambs[id].place == :beside(ewe))
}

// The ewes who have lambed, in the order that they did.
pub fn Shed.mothers(self) -> List<EweId> {
  @ewe_ids().filter(id => @ewes[id].has_lambed()).sorted_by(id => @ewes[id].nose.opened_at else 0)
}

// The rest, in the order that they will.
pub fn Shed.ewes_due(self) -> List<EweId> {
  due = @ewe_ids().filter(id => not @ewes[id].has_lambed())
  due.sorted_by(
    id => @births.find_where(birth => birth.mother == id) else panic("every ewe is in lamb")
  )
}

// How many lambs she has yet to bear.
pub fn Shed.unborn(self, ewe: EweId) -> Int {
  @births[@lambs.size..].count(birth => birth.mother == ewe)
}

// How many more lambs she could feed, which is negative if she has too many. One that she's nudging
// away drinks nothing, so it isn't counted.
pub fn Shed.spare_milk(self, id: EweId) -> Int {
  ewe = @ewes[id]
  mouths =
    @lambs_beside(id).count(lamb => ewe.nose.is_learning(@minute) or ewe.accepts(@lambs[lamb]))
  ewe.udder.feeds - mouths - @unborn(id)
}

// Does the chore, or else returns what's in the way.
pub fn Shed.attempt(edit self, chore: Chore) -> Snag? {
  claim if result is not none { identical(self, old self) }

  // No chore teaches a ewe anything, and none changes a lamb's own smell. All that can change about
  // a ewe is that she gives 240 ml to fill a bottle.
  claim @ewes.size == old @ewes.size and @lambs.size == old @lambs.size
  claim every id, lamb in old @lambs { @lambs[id].coat == lamb.coat }
  claim every id, ewe in old @ewes {
    if result is none and chore == :fill_bottle(id) {
      has_only_given(ewe, @ewes[id], 240)
    } else {
      @ewes[id] == ewe
    }
  }

  // A bottle is filled just when one is empty, before dawn, from a penned mother who has the milk.
  // That changes no lamb, and no pen's bedding.
  claim if chore is :fill_bottle(id) {
    (result is none) == can_fill_bottle(old self, id)
      and @lambs == old @lambs
      and @pens == old @pens
  }

  // Only filling a bottle puts one on the shelf, and only giving one takes it off.
  claim @bottles - old @bottles == match (result, chore) {
    (none, :fill_bottle(_)) => 1
    (none, :bottle(_)) => -1
    else => 0
  }

  // Only a bottle feeds a lamb. Only a rub changes its bedding, which then smells of that ewe.
  claim every id, lamb in old @lambs {
    @lambs[id].suckled == lamb.suckled and (chore == :bottle(id) or @lambs[id].belly == lamb.belly)
  }

  claim every id, lamb in old @lambs {
    if result is none and chore is :rub(rubbed, ewe) and rubbed == id {
      @lambs[id].bedding == Bedding { scent: @ewes[ewe].scent, minutes_left: 80 }
    } else {
      @lambs[id].bedding == lamb.bedding
    }
  }

  // No chore takes any time, so none can open a window again.
  claim @minute == old @minute

  // Only carrying moves a lamb, and a ewe goes into a pen or out of it only when she's led.
  claim every id, lamb in old @lambs {
    @lambs[id].place
      == if result is none and chore is :carry(carried, place) and carried == id {
        place
      } else {
        lamb.place
      }
  }

  claim every ewe: EweId {
    @pens.holds(ewe)
      == if result is none {
        is_penned_after(chore, ewe, old @pens)
      } else {
        (old @pens).holds(ewe)
      }
  }

  if chores.snag(self, chore) is some(snag) { return snag }
  match chore {
    :carry(lamb, place) => @lambs[lamb].go_to(place)
    :rub(lamb, ewe) => {
      @lambs[lamb].rub_with(@ewes[ewe].scent)
      @pens.take_bedding(ewe, @minute)
    }
    :bottle(lamb) => {
      @lambs[lamb].drink_bottle()
      @bottles -= 1
    }
    :pen(ewe, pen) => @pens.bed_down(ewe, pen, @minute)
    :turn_out(ewe) => @pens.turn_out(ewe)
    :fill_bottle(ewe) => {
      _ = @ewes[ewe].udder.give(bottle_milk)
      @bottles += 1
      @refills += 1
    }
  }

  none
}

pub fn Shed.tick(edit self) {
  // Once a ewe's window has shut on the shed's own clock, nothing changes what she knows.
  claim are_shut_windows_kept(old @ewes, @ewes, @minute)

  // Until then, she learns only her own smell at the birth, and that of a lamb that she's licking.
  claim every id, ewe in old @ewes { learns_by_licking(id, ewe, @ewes[id], @lambs, @lambs.size) }

  // A lamb gets no milk unless it's beside a ewe who accepts what it smells of in this minute.
  // That alone decides whether it's nudged away, and only milk or licking changes its own smell.
  // Neither turns her against a lamb that wears no bedding.
  claim if not old @is_dawn() {
    every id, lamb in @lambs { is_tended(@ewes, arrival(old self, id), lamb, @minute) }
  }

  // What each ewe gives is what the lambs beside her suck.
  claim every id, ewe in old @ewes {
    @ewes[id].udder.given - ewe.udder.given == milk_beside(id, old @lambs, @lambs, @lambs.size)
  }

  // Each ewe makes one minute's milk, however many lambs are beside her.
  claim if not old @is_dawn() {
    every id, ewe in old @ewes { has_made_a_minutes_milk(ewe, @ewes[id]) }
  }

  // Left to themselves, ewes stay where they are, and lambs only move about in the open straw.
  claim @pens == old @pens
  claim every id, lamb in old @lambs { could_stray(@pens, lamb.place, @lambs[id].place) }

  // No bottle is filled or used unless the shepherd does it.
  claim @bottles == old @bottles

  claim if old @is_dawn() { identical(self, old self) } else { @minute == old @minute + 1 }

  if @is_dawn() { return }
  @minute += 1
  @age_lambs()
  @let_lambs_wander()
  @deliver()
  @tend_lambs()
}

fn Shed.note(edit self, event: Event) { @diary.push(Entry { minute: @minute, event }) }

// A lamb on a trickle of milk can slip in and out of hunger every minute.
fn Shed.note_unless_recent(edit self, event: Event) {
  if not @diary.any(entry => entry.event == event and @minute - entry.minute < quiet_minutes) {
    @note(event)
  }
}

fn Shed.age_lambs(edit self) {
  claim @lambs.size == old @lambs.size and @ewes == old @ewes and @minute == old @minute
  claim every id, lamb in old @lambs { is_left_alone(lamb.faded(), @lambs[id]) }
  claim @pens == old @pens and every id, lamb in old @lambs { @lambs[id].place == lamb.place }

  for id in 0..@lambs.size { @age(id) }
}

fn Shed.age(edit self, id: LambId) {
  was_hungry = @lambs[id].is_hungry()
  @lambs[id].live_a_minute()
  if @lambs[id].is_hungry() and not was_hungry { @note_unless_recent(:hungry(id)) }
}

fn Shed.let_lambs_wander(edit self) {
  claim @lambs.size == old @lambs.size and @ewes == old @ewes and @minute == old @minute
  claim every id, lamb in old @lambs { is_left_alone(lamb, @lambs[id]) }
  claim @pens == old @pens
  claim every id, lamb in old @lambs { could_stray(@pens, lamb.place, @lambs[id].place) }

  for id in 0..@lambs.size { @wander(id) }
}

fn Shed.wander(edit self, id: LambId) {
  ewe = wandering.destination(self, id) else return
  @lambs[id].go_to(:beside(ewe))
  @note(:strayed(id, ewe))
}

// At most one lamb arrives each minute, so one that's due with another comes just after it.
fn Shed.deliver(edit self) {
  id = @lambs.size
  birth = @births.get(id) else return
  if birth.minute > @minute { return }
  @lambs.push(Lamb(birth.name, birth.mother, @minute, birth.coat))
  @ewes[birth.mother].give_birth(@minute)
  @note(:born(id))
}

fn Shed.tend_lambs(edit self) {
  claim @lambs.size == old @lambs.size and @minute == old @minute
  claim are_shut_windows_kept(old @ewes, @ewes, @minute)
  claim every id, lamb in old @lambs { is_tended(@ewes, lamb, @lambs[id], @minute) }
  claim have_made_milk(old @ewes, @ewes, @ewes.size)
  claim every id, ewe in old @ewes { learns_by_licking(id, ewe, @ewes[id], @lambs, @lambs.size) }
  claim every id, ewe in old @ewes {
    @ewes[id].udder.given - ewe.udder.given == milk_beside(id, old @lambs, @lambs, @lambs.size)
  }

  claim @pens == old @pens and every id, lamb in old @lambs { @lambs[id].place == lamb.place }

  for ewe in 0..@ewes.size {
    // The ewes before this one have had their minute, and so have the lambs beside them.
    invariant have_made_milk(old @ewes, @ewes, ewe)
    invariant every id in 0..ewe {
      learns_by_licking(id, old @ewes[id], @ewes[id], @lambs, @lambs.size)
    }

    invariant every id in 0..ewe {
      @ewes[id].udder.given - old @ewes[id].udder.given
        == milk_beside(id, old @lambs, @lambs, @lambs.size)
    }

    invariant every id, lamb in old @lambs {
      @lambs[id].place == lamb.place
        and if lamb.place is :beside(host) and host < ewe {
          is_received(@ewes[host], lamb, @lambs[id], @minute)
        } else {
          @lambs[id] == lamb
        }
    }

    @tend(ewe)
  }
}

// A ewe's minute with the lambs that are beside her. While her window is open, she licks the new
// ones in turn, and turns none away.
fn Shed.tend(edit self, ewe: EweId) {
  require ewe < @ewes.size
  claim @minute == old @minute and is_same_but(old @ewes, @ewes, ewe)
  claim is_steady(old @ewes[ewe], @ewes[ewe], @minute)
  claim has_made_a_minutes_milk(old @ewes[ewe], @ewes[ewe])
  claim has_received(ewe, @ewes[ewe], old @lambs, @lambs, @lambs.size, @minute)
  claim learns_by_licking(ewe, old @ewes[ewe], @ewes[ewe], @lambs, @lambs.size)
  claim @ewes[ewe].udder.given - old @ewes[ewe].udder.given
    == milk_beside(ewe, old @lambs, @lambs, @lambs.size)

  if @ewes[ewe].has_lambed() { @ewes[ewe].udder.make_for_a_minute() }
  is_learning = @ewes[ewe].nose.is_learning(@minute)
  next = if is_learning { @licking_queue(ewe).first() } else { none }
  for id in 0..@lambs.size {
    // Each lamb comes to her just once, as it was when her minute began.
    invariant has_received(ewe, @ewes[ewe], old @lambs, @lambs, id, @minute)
    invariant learns_by_licking(ewe, old @ewes[ewe], @ewes[ewe], @lambs, id)
    invariant @ewes[ewe].udder.given - old @ewes[ewe].udder.given
      == milk_beside(ewe, old @lambs, @lambs, id)

    if @lambs[id].place == :beside(ewe) { @receive(ewe, id, next == id) }
  }
}

fn Shed.receive(edit self, ewe: EweId, id: LambId, is_next_to_lick: Bool) {
  require ewe < @ewes.size and id < @lambs.size
  claim is_same_but(old @ewes, @ewes, ewe) and is_same_but(old @lambs, @lambs, id)
  claim @minute == old @minute and @lambs[id].place == old @lambs[id].place
  claim is_steady(old @ewes[ewe], @ewes[ewe], @minute)
  claim is_received(@ewes[ewe], old @lambs[id], @lambs[id], @minute)
  claim @ewes[ewe].nose.temper == old @ewes[ewe].nose.temper
  claim every memory in old @ewes[ewe].nose.memories { @ewes[ewe].nose.memories.has(memory) }
  claim every memory in @ewes[ewe].nose.memories {
    (old @ewes[ewe]).nose.memories.has(memory)
      or (@lambs[id].activity == :licked and @lambs[id].scent() == memory.scent)
  }

  claim @ewes[ewe].udder.made == old @ewes[ewe].udder.made
  claim @ewes[ewe].udder.given >= old @ewes[ewe].udder.given
  claim @ewes[ewe].udder.given - old @ewes[ewe].udder.given
    == @lambs[id].suckled - old @lambs[id].suckled

  if is_next_to_lick {
    @lick(ewe, id)
  } else if @ewes[ewe].nose.is_learning(@minute) and not @ewes[ewe].accepts(@lambs[id]) {
    @lambs[id].set_activity(:waiting)
  } else {
    @meet(ewe, id)
  }
}

// The lambs that she has yet to lick, with `newcomer` counted as if it were beside her. She
// finishes the one that she has begun, and then takes the youngest, which is the wettest.
pub fn Shed.licking_queue(self, id: EweId, newcomer: LambId? = none) -> List<LambId> {
  ewe = @ewes[id]
  nearby = @lamb_ids().filter(lamb => @lambs[lamb].place == :beside(id) or lamb == newcomer)
  unlicked = nearby.filter(lamb => not ewe.licked.has(lamb))
  unlicked.sorted_by(lamb => (ewe.licking?.lamb != lamb, -lamb))
}

fn Shed.lick(edit self, ewe: EweId, id: LambId) {
  if @ewes[ewe].lick(id, edit @lambs[id], @minute) { @note(:learned(ewe, id)) }
}

fn Shed.meet(edit self, ewe: EweId, id: LambId) {
  was_nudged = @lambs[id].activity == :nudged
  was_kept = @ewes[ewe].would_keep(@lambs[id])
  @ewes[ewe].meet(edit @lambs[id])
  if @lambs[id].activity == :nudged and not was_nudged { @note(:refused(ewe, id)) }
  if @ewes[ewe].would_keep(@lambs[id]) and not was_kept { @note(:adopted(ewe, id)) }
}
