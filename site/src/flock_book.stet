// The flock book, which has a line for each lamb on how things turned out.
import fields
import json { Json }
import ./ewe { Ewe }
import ./lamb { LambId }
import ./scent { Scent }
import ./shed { Shed }
import ./summer { Grown }

// All that's shown of a lamb in summer. It needs no shed to be read, so it can be kept.
pub data LambSummer is Json { name: Text, coat: Scent, grown: Grown, story: Text }

pub data Line { lamb: Text, born_to: Text, raised_by: Text, kilos: Int, story: Text }
pub Line is fields.Fields

pub fn lamb_summers(shed: Shed) -> List<LambSummer> {
  claim result.size == shed.lambs.size
  claim every id, lamb in result {
    lamb.name == shed.lambs[id].name
      and lamb.grown == summer.grown_lambs(shed)[id]
      and lamb.grown.birth_mother == shed.births[id].mother
  }

  all_grown = summer.grown_lambs(shed)
  List.filled_by(all_grown.size, id => LambSummer {
    name: shed.lambs[id].name,
    coat: shed.lambs[id].coat,
    grown: all_grown[id],
    story: story(shed, id, all_grown),
  })
}

pub fn lines(ewes: [Ewe], lambs: [LambSummer]) -> List<Line> {
  // The book names each lamb's birth mother, whoever raised it.
  claim result.size == lambs.size
  claim every id, line in result {
    line.lamb == lambs[id].name and line.born_to == ewes[lambs[id].grown.birth_mother].name
  }

  lambs.map(lamb => Line {
    lamb: lamb.name,
    born_to: ewes[lamb.grown.birth_mother].name,
    raised_by: if lamb.grown.raised_by is some(ewe) { ewes[ewe].name } else { "the bottle" },
    kilos: lamb.grown.kilos,
    story: lamb.story,
  })
}

fn story(shed: Shed, id: LambId, all_grown: [Grown]) -> Text {
  sentences = [
    parting(shed, id, all_grown[id]),
    growth(shed, id, all_grown),
    setback(shed, id, all_grown[id]),
  ]
  sentences.filter(sentence => not sentence.is_empty()).join(" ")
}

// What became of the arrangement at dawn, if it didn't hold.
fn parting(shed: Shed, id: LambId, grown: Grown) -> Text {
  :beside(ewe) = shed.lambs[id].place else return ""
  if grown.raised_by == ewe { return "" }
  name = shed.ewes[ewe].name
  if shed.ewes[ewe].udder.feeds == 0 { "{name} had no milk." } else { "{name} wouldn't keep it." }
}

fn growth(shed: Shed, id: LambId, all_grown: [Grown]) -> Text {
  grown = all_grown[id]
  ewe = grown.raised_by else return why_bottled(shed, id)
  mouths = all_grown.count(other => other.raised_by == ewe)
  match grown.outcome {
    :thin => "Thin, as one of {mouths} lambs on milk for {shed.ewes[ewe].udder.feeds}."
    :set_back => ""  // Its setback is all that there is to tell.
    _ if not grown.is_fostered() => "Thrived."
    _ if shed.lambs[id].place == :beside(ewe) => "The adoption held, and it thrived."
    else => "{shed.ewes[ewe].name} took it in at dawn, and it thrived."
  }
}

fn why_bottled(shed: Shed, id: LambId) -> Str {
  was_wanted = shed.ewe_ids().any(ewe => summer.would_raise(shed, ewe, shed.lambs[id]))
  if was_wanted { "No ewe who'd have it had room." } else { "No ewe in milk knew its smell." }
}

fn setback(shed: Shed, id: LambId, grown: Grown) -> Text {
  if not grown.was_set_back { return "" }
  "Set back by {shed.lambs[id].empty_minutes} minutes on an empty belly."
}

pub fn summary(lambs: [Grown]) -> Text {
  fostered = lambs.count(grown => grown.is_fostered())
  bottled = lambs.count(grown => grown.raised_by is none)
  own = lambs.size - fostered - bottled
  "Raised by their own mothers: {own}. By foster mothers: {fostered}. On the bottle: {bottled}."
}
