// The diary's entries and the old shepherd's advice, in words.
import ./foresight
import ./matching
import ./shed { Event, Shed }
import ./short_milk
import ./tips { Tip }

pub fn entry(shed: Shed, event: Event) -> Text {
  match event {
    :born(lamb) =>
      "{shed.lambs[lamb].name} is born to {shed.ewes[shed.lambs[lamb].birth_mother].name}."
    :learned(ewe, lamb) => "{shed.ewes[ewe].name} learns {shed.lambs[lamb].name}'s smell."
    :refused(ewe, lamb) => "{shed.ewes[ewe].name} nudges {shed.lambs[lamb].name} away."
    :adopted(ewe, lamb) =>
      "{shed.lambs[lamb].name} now passes with {shed.ewes[ewe].name}, even without bedding."
    :strayed(lamb, ewe) => "{shed.lambs[lamb].name} wanders over to {shed.ewes[ewe].name}."
    :hungry(lamb) => "{shed.lambs[lamb].name} is getting hungry."
  }
}

pub fn tip(shed: Shed, tip: Tip) -> Text {
  lamb = if tip.lamb() is some(id) { shed.lambs[id].name } else { "" }
  ewe = if tip.ewe() is some(id) { shed.ewes[id].name } else { "" }
  match tip {
    :introduce(_, _) =>
      "{ewe} is still learning, and has the milk. Quick, drag {lamb} over to be licked."
    :guard(_) => "Drag {ewe} into a pen, before a lamb wanders off unlicked."
    :reunite(_, _) => "{ewe} will take {lamb} now. Drag {lamb} over to her."
    :rub(_, _) => "Drag {ewe}'s bedding onto {lamb}, so that {lamb} smells like one of hers."
    :pen_for_bedding(_, _) => "{ewe} has milk for {lamb}, but doesn't know the smell. Drag {ewe} into a pen to get her bedding."
    :free_pen(_) => "You need a pen, and {ewe} can do without hers. Drag her out onto the straw."
    :bottle(_) => "{lamb}'s belly is all but empty. Drag a bottle over."
    :set_aside(_) => "There's no milk to spare for {lamb}. Drag {lamb} under the lamp."
    :await_straw(_, _) =>
      "{ewe}'s bedding is still taking on her smell. When it's ready, it's for {lamb}."
    :await_pen(_, _) => "{lamb} needs {ewe}'s bedding, but every pen is needed just now."
    :leave_be => "They'll sort themselves out by dawn. Leave them be."
    :too_late =>
      "Some lambs still need help, but it looks too late to give any. Leave them be for now."
  }
}

// What the old shepherd says when there's nothing to do.
pub fn lull(shed: Shed) -> Str {
  if shed.is_dawn() { return "That's the night done." }
  if shed.lambs.is_empty() {
    return "Any minute now. A ewe learns her lambs just after the birth."
  }

  match short_milk.outlook(shed, matching.homes(shed)) {
    :nobody_waits => all_placed(shed)
    :places_for_all if shed.bottles > 0 =>
      "There are more lambs than milk for now. Keep the extras going with the lamp and a bottle."
    :places_for_all | :likely_extras(_) =>
      "There are more lambs than milk for now. Keep the extras under the lamp."
    :sure_extras(_) =>
      "There are more lambs than milk this year. Leave the extras under the lamp until dawn."
  }
}

fn all_placed(shed: Shed) -> Str {
  if shed.lambs.any(lamb => lamb.bedding is not none) {
    return "Now let the milk do its work. If the bedding fades too soon, rub again."
  }

  if shed.lambs.size == shed.births.size {
    return if foresight.can_wait_for_dawn(shed) {
      "That's all of them born. You could hurry on to dawn."
    } else {
      "That's all of them born, but keep an eye on them until they've settled."
    }
  }

  "Nothing to do just now. Click on a ewe or a lamb to get to know them."
}
