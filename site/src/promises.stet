// What the claims on a chore or a minute of the shed mean. None of this runs. Throughout, `came` is
// a lamb as it came to be sniffed, and `left` is the same lamb afterwards.
import ./chores { Chore }
import ./ewe { Ewe, after_milk }
import ./lamb { EweId, Lamb, LambId, Place }
import ./nose { window_minutes }
import ./pens { Pens }
import ./scent { Scent, is_mix }
import ./shed { Shed }
import ./udder { has_made }

pub spec fn can_fill_bottle(shed: Shed, id: EweId) -> Bool {
  shed.minute < shed.dawn
    and shed.bottles < shed.bottles_at_dusk
    and shed.pens.holds(id)
    and shed.ewes.get(id) is some(ewe)
    and ewe.nose.opened_at is not none
    and ewe.udder.given + 240 <= ewe.udder.made
}

pub spec fn is_penned_after(chore: Chore, ewe: EweId, pens: Pens) -> Bool {
  match chore {
    :pen(led, _) if led == ewe => true
    :turn_out(led) if led == ewe => false
    else => pens.holds(ewe)
  }
}

// A lamb as it comes to be sniffed in the next minute: with older bedding, or else just born.
pub spec fn arrival(shed: Shed, id: LambId) -> Lamb {
  require id < shed.births.size

  if id < shed.lambs.size { return shed.lambs[id].faded() }
  birth = shed.births[id]
  Lamb(birth.name, birth.mother, birth.minute, birth.coat)
}

pub spec fn are_shut_windows_kept(before: [Ewe], after: [Ewe], minute: Int) -> Bool {
  after.size == before.size and every id, ewe in before {
    if ewe.nose.opened_at is some(start) and minute >= start + window_minutes {
      after[id].nose == ewe.nose
    }
  }
}

// The ewe is taken as she is at the minute's end, since she may finish learning a scent during it.
pub spec fn is_tended(ewes: [Ewe], came: Lamb, left: Lamb, minute: Int) -> Bool {
  if left.place is :beside(ewe) and ewe < ewes.size {
    is_received(ewes[ewe], came, left, minute)
  } else {
    is_left_alone(came, left)
  }
}

pub spec fn is_received(ewe: Ewe, came: Lamb, left: Lamb, minute: Int) -> Bool {
  is_learning = is_in_window(ewe, minute)
  goes_by_scent(ewe, came, left, is_learning)
    and stays_welcome(ewe, came, left)
    and left.bedding == came.bedding
    and left.belly - came.belly <= left.suckled - came.suckled
    and if left.activity == :licked {
      is_learning and got_no_milk(came, left)
    } else {
      smells_of_its_milk(ewe, came, left, minute)
    }
}

spec fn is_in_window(ewe: Ewe, minute: Int) -> Bool {
  ewe.nose.opened_at is some(start) and start <= minute < start + 30
}

// In her window a stranger waits and isn't nudged, and a hungry lamb may be licked before it's fed.
spec fn goes_by_scent(ewe: Ewe, came: Lamb, left: Lamb, is_learning: Bool) -> Bool {
  if not ewe.nose.accepts(came.scent()) {
    return got_no_milk(came, left) and (left.activity == :nudged) == not is_learning
  }

  is_owed_milk = came.is_hungry() and not is_learning
  left.activity != :nudged
    and if is_owed_milk {
      left.suckled > came.suckled or ewe.udder.given == ewe.udder.made
    }
}

// If she changes the smell of a lamb without bedding, it's to one that she accepts.
spec fn stays_welcome(ewe: Ewe, came: Lamb, left: Lamb) -> Bool {
  if came.bedding is none and left.coat != came.coat { ewe.nose.accepts(left.coat) }
}

// Milk moves its smell, unless it wears no bedding and she'd have refused the new one.
spec fn smells_of_its_milk(ewe: Ewe, came: Lamb, left: Lamb, minute: Int) -> Bool {
  milk = left.suckled - came.suckled
  may_stay = came.bedding is none and not knew_already(ewe, after_milk(ewe, came, milk), minute)
  0 <= milk <= 12
    and (is_mix(left.coat, came.coat, ewe.scent, milk / 3) or (may_stay and left.coat == came.coat))
}

// This leaves out what she learns in this very minute, which may come after the lamb's feed.
spec fn knew_already(ewe: Ewe, scent: Scent, minute: Int) -> Bool {
  any memory in ewe.nose.memories {
    memory.minute != minute and memory.scent.is_within(ewe.nose.temper.tolerance, scent)
  }
}

pub spec fn is_left_alone(came: Lamb, left: Lamb) -> Bool {
  got_no_milk(came, left) and left.coat == came.coat and left.bedding == came.bedding
}

spec fn got_no_milk(came: Lamb, left: Lamb) -> Bool {
  left.suckled == came.suckled and left.belly <= came.belly
}

pub spec fn could_stray(pens: Pens, from: Place, to: Place) -> Bool {
  from == to or (is_in_the_open(pens, from) and is_in_the_open(pens, to))
}

spec fn is_in_the_open(pens: Pens, place: Place) -> Bool {
  place is :beside(ewe) and not pens.holds(ewe)
}

// She has received those of the first `count` lambs that are beside her, and touched no other.
pub spec fn has_received(
  id: EweId,
  ewe: Ewe,
  came: [Lamb],
  left: [Lamb],
  count: Int,
  minute: Int,
) -> Bool {
  left.size == came.size and every at, lamb in came {
    if at < count and lamb.place == :beside(id) {
      left[at].place == lamb.place and is_received(ewe, lamb, left[at], minute)
    } else {
      left[at] == lamb
    }
  }
}

// What she does with one lamb can't undo her verdict on an earlier one.
pub spec fn is_steady(before: Ewe, after: Ewe, minute: Int) -> Bool {
  if after.scent != before.scent or after.nose.opened_at != before.nose.opened_at { return false }
  if not is_in_window(before, minute) { return after.nose == before.nose }
  every scent: Scent {
    (if before.nose.accepts(scent) { after.nose.accepts(scent) })
      and knew_already(after, scent, minute) == knew_already(before, scent, minute)
  }
}

// She forgets nothing. Whatever she has learned is her own smell, from giving birth, or that of a
// lamb that she's licking, among the first `count`.
pub spec fn learns_by_licking(
  id: EweId,
  before: Ewe,
  after: Ewe,
  lambs: [Lamb],
  count: Int,
) -> Bool {
  after.scent == before.scent
    and after.nose.temper == before.nose.temper
    and (every memory in before.nose.memories { after.nose.memories.has(memory) })
    and every memory in after.nose.memories {
      before.nose.memories.has(memory)
        or (not before.has_lambed() and memory.scent == before.scent)
        or any at, lamb in lambs {
          at < count and is_licked_by(id, lamb) and lamb.scent() == memory.scent
        }
    }
}

spec fn is_licked_by(ewe: EweId, lamb: Lamb) -> Bool {
  lamb.place == :beside(ewe) and lamb.activity == :licked
}

// She makes nothing until she lambs, and has her first milk just once, in the minute that she does.
pub spec fn has_made_a_minutes_milk(before: Ewe, after: Ewe) -> Bool {
  feeds = before.udder.feeds
  first = if before.has_lambed() { 0 } else { 60 * feeds }
  has_made(before.udder, after.udder, if after.has_lambed() { first + 3 * feeds + 1 } else { 0 })
}

// She has given this much more, and is otherwise just as she was.
pub spec fn has_only_given(before: Ewe, after: Ewe, milk: Int) -> Bool {
  after == Ewe { ..before, udder: after.udder }
    and after.udder.feeds == before.udder.feeds
    and after.udder.made == before.udder.made
    and after.udder.given == before.udder.given + milk
}

// The milk that's been sucked between the two times by those of the first `count` lambs that are
// beside this ewe. One that's just been born had sucked none.
pub spec fn milk_beside(ewe: EweId, before: [Lamb], after: [Lamb], count: Int) -> Int {
  require 0 <= count <= after.size

  range_list(0, count).sum(id => {
    if after[id].place == :beside(ewe) {
      after[id].suckled - (before.get(id)?.suckled else 0)
    } else {
      0
    }
  })
}

// The first `count` ewes have had their minute, and the rest are as they were.
pub spec fn have_made_milk(before: [Ewe], after: [Ewe], count: Int) -> Bool {
  after.size == before.size and every id, ewe in before {
    if id < count {
      after[id].has_lambed() == ewe.has_lambed() and has_made_a_minutes_milk(ewe, after[id])
    } else {
      after[id] == ewe
    }
  }
}

pub spec fn is_same_but<T: Equal>(before: [T], after: [T], changed: Int) -> Bool {
  after.size == before.size and every at, item in before { at == changed or after[at] == item }
}
