// What the claims on a minute of the shed mean. None of this runs. Throughout, `came` is a lamb as
// it came to be sniffed, and `left` is the same lamb afterwards.
import ./ewe { Ewe }
import ./lamb { EweId, Lamb }
import ./scent { Scent }

// The ewe is taken as she is at the minute's end, since she may finish learning a scent during it.
pub spec fn is_tended(ewes: [Ewe], came: Lamb, left: Lamb) -> Bool {
  if left.place is :beside(ewe) and ewe < ewes.size {
    is_received(ewes[ewe], came, left)
  } else {
    is_left_alone(came, left)
  }
}

pub spec fn is_received(ewe: Ewe, came: Lamb, left: Lamb) -> Bool {
  ewe.nose.accepts(came.scent()) or got_no_milk(came, left)
}

pub spec fn is_left_alone(came: Lamb, left: Lamb) -> Bool {
  got_no_milk(came, left) and left.coat == came.coat and left.bedding == came.bedding
}

spec fn got_no_milk(came: Lamb, left: Lamb) -> Bool {
  left.suckled == came.suckled and left.belly <= came.belly
}

// She has received those of the first `count` lambs that are beside her, and touched no other.
pub spec fn has_received(id: EweId, ewe: Ewe, came: [Lamb], left: [Lamb], count: Int) -> Bool {
  left.size == came.size and every at, lamb in came {
    if at < count and lamb.place == :beside(id) {
      left[at].place == lamb.place and is_received(ewe, lamb, left[at])
    } else {
      left[at] == lamb
    }
  }
}

// What she does with one lamb can't undo her verdict on an earlier one.
pub spec fn is_steady(before: Ewe, after: Ewe, minute: Int) -> Bool {
  if not before.nose.is_learning(minute) { return after.nose == before.nose }
  every scent: Scent { if before.nose.accepts(scent) { after.nose.accepts(scent) } }
}

pub spec fn is_same_but<T: Equal>(before: [T], after: [T], changed: Int) -> Bool {
  after.size == before.size and every at, item in before { at == changed or after[at] == item }
}
