// What a ewe would make of a lamb if it were put beside her now.
import ./ewe { Ewe, licking_minutes }
import ./lamb { EweId, Lamb, LambId }
import ./scent { Scent }
import ./shed { Shed }

pub table Reception | label: Str {
  accepts           | "accepts"
  for_now           | "for now"
  can_learn         | "can learn"
  refuses           | "refuses"
}

pub fn of(shed: Shed, ewe_id: EweId, lamb_id: LambId) -> Reception {
  claim (result is :accepts | :for_now) == shed.ewes[ewe_id].accepts(shed.lambs[lamb_id])

  // "Accepts" is a promise that her own milk will never turn her against it. Without bedding,
  // `Ewe.meet` keeps that promise for any lamb that she accepts.
  claim if shed.lambs[lamb_id].bedding is none {
    result != :for_now
  } else {
    if result == :accepts { survives_nursing(shed.ewes[ewe_id], shed.lambs[lamb_id]) }
  }

  (ewe, lamb) = (shed.ewes[ewe_id], shed.lambs[lamb_id])
  if ewe.accepts(lamb) {
    return if lamb.bedding is none or ewe.keeps_for_good(lamb) { :accepts } else { :for_now }
  }

  if can_learn(shed, ewe_id, lamb_id) { :can_learn } else { :refuses }
}

// Nursing never takes a lamb's own smell further from hers, so this covers wherever it can get to.
spec fn survives_nursing(ewe: Ewe, lamb: Lamb) -> Bool {
  every later: Scent {
    if later.gap_squared(ewe.scent) <= lamb.coat.gap_squared(ewe.scent) { ewe.nose.accepts(later) }
  }
}

// Whether her window has time left to lick this lamb, after those that are ahead of it.
// Those that she has yet to bear will be, since she takes the youngest first.
pub fn can_learn(shed: Shed, ewe_id: EweId, lamb: LambId) -> Bool {
  ewe = shed.ewes[ewe_id]
  if ewe.licked.has(lamb) { return false }
  queue = shed.licking_queue(ewe_id, newcomer: lamb)
  ahead = queue.find(lamb) else panic("a newcomer is always in the queue")
  turns = ahead + shed.unborn(ewe_id) + 1
  done = if ewe.licking is some(begun) and begun.lamb == queue[0] { begun.minutes } else { 0 }
  turns * licking_minutes - done < ewe.nose.minutes_left(shed.minute)
}
