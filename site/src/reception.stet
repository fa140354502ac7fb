// What a ewe would make of a lamb if it were put beside her now.
import ./lamb { EweId, LambId }
import ./matching
import ./shed { Shed }

pub table Reception | label: Str {
  accepts           | "accepts"
  for_now           | "for now"
  can_learn         | "can learn"
  refuses           | "refuses"
}

pub fn of(shed: Shed, ewe_id: EweId, lamb_id: LambId) -> Reception {
  claim (result is :accepts | :for_now) == shed.ewes[ewe_id].accepts(shed.lambs[lamb_id])

  (ewe, lamb) = (shed.ewes[ewe_id], shed.lambs[lamb_id])
  if ewe.accepts(lamb) {
    return if ewe.would_keep(lamb) { :accepts } else { :for_now }
  }

  if matching.can_learn(shed, ewe, lamb_id, lamb.place == :beside(ewe_id)) {
    :can_learn
  } else {
    :refuses
  }
}
