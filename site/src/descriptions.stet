// The sentences on an animal's card.
import ./lamb { EweId, Lamb, LambId, full_belly }
import ./notes
import ./reception
import ./shed { Shed }
import ./words

pub fn lamb_doing(shed: Shed, id: LambId) -> Text {
  lamb = shed.lambs[id]
  :beside(ewe) = lamb.place else return "Keeping warm under the lamp, where milk lasts longer."
  name = shed.ewes[ewe].name
  match lamb.activity {
    :resting => "Standing beside {name}."
    :waiting if reception.can_learn(shed, ewe, id) => "Waiting for {name} to lick it."
    :waiting => "{name} doesn't know this smell, and has no lick left for it."
    :licked => "{name} is licking it, and learning its smell."
    :sucking if lamb.is_smell_held => "Nursing from {name}."
    :sucking => "Nursing from {name}, and taking on her smell."
    :rooting if makes_enough(shed, ewe) =>
      "{name} has run low on milk, but makes enough to catch up."
    :rooting => "{name} lets it suck, but has too little milk."
    :nudged => "{name} doesn't know this smell, and nudges it away."
  }
}

fn makes_enough(shed: Shed, ewe: EweId) -> Bool {
  shed.ewes[ewe].udder.feeds > 0 and shed.spare_milk(ewe) >= 0
}

pub fn smell(lamb: Lamb) -> Text {
  bedding = lamb.bedding else return notes.name(lamb.coat)
  "{notes.name(lamb.scent())}, with {bedding.minutes_left} min of bedding left"
}

pub fn belly(lamb: Lamb) -> Text {
  filling = "{lamb.belly * 100 / full_belly}% full"
  if lamb.empty_minutes == 0 {
    filling
  } else {
    "{filling}, {lamb.empty_minutes} min empty tonight"
  }
}

pub fn ewe_doing(shed: Shed, id: EweId) -> Text {
  ewe = shed.ewes[id]
  if not ewe.has_lambed() {
    return "Due at {words.due_time(shed, id)}, with {litter(shed.unborn(id))}."
  }

  minutes = ewe.nose.minutes_left(shed.minute)
  if minutes == 0 {
    return "Her window has shut. She takes only the smells that she learned."
  }

  "She has {minutes.with_noun("minute", "minutes")} left to learn any lamb that she can lick."
}

pub table litter(lambs: Int) -> Str {
  1    => "a single lamb"
  2    => "twins"
  else => "triplets"
}
