import random
import ./nights { Night }
import ./samples { Left, at_dawn, dot, maud, nell, two_penned_ewes }
import ./shepherds { blunder, run_until }

fn book(take shed: Shed) -> List<Line> {
  run_until(edit shed, 400)
  lines(shed.ewes, lamb_summers(shed))
}

test "the flock book says when an adoption came undone, and what that cost" {
  var shed = two_penned_ewes()
  run_until(edit shed, 398)
  _ = shed.attempt(:carry(dot, :beside(nell)))
  _ = shed.attempt(:rub(dot, nell))
  expect book(shed).map(line => (line.lamb, line.raised_by, line.kilos, line.story)) == [
    ("Pip", "Maud", 22, "Thin, as one of 2 lambs on milk for 1."),
    (
      "Dot",
      "Maud",
      17,
      "Nell wouldn't keep it. Thin, as one of 2 lambs on milk for 1. "
        + "Set back by 255 minutes on an empty belly.",
    ),
    ("Fig", "Nell", 32, "Thrived."),
  ]
}

test "a bottle lamb still has its birth mother in the book" {
  var shed = two_penned_ewes()
  run_until(edit shed, 3)
  _ = shed.attempt(:carry(dot, :lamp))
  line = book(shed)[dot]
  expect (line.born_to, line.raised_by, line.story)
    == (
      "Maud",
      "the bottle",
      "No ewe in milk knew its smell. Set back by 337 minutes on an empty belly.",
    )
}

test "a setback is given in minutes" {
  var shed = two_penned_ewes()
  run_until(edit shed, 3)
  _ = shed.attempt(:carry(dot, :lamp))

  // Dot's 120 ml last an hour under the lamp, and she's still empty when she first sucks.
  run_until(edit shed, 112)
  _ = shed.attempt(:carry(dot, :beside(nell)))
  _ = shed.attempt(:rub(dot, nell))
  expect book(shed)[dot].story == "Set back by 50 minutes on an empty belly."
}

fn weights_and_stories(shed: Shed) -> List<(Int, Text)> {
  lines(shed.ewes, lamb_summers(shed)).map(line => (line.kilos, line.story))
}

test "a thin lamb that's lighter for its hunger says so, and the others don't" {
  crowd = [(0, 50), (0, 44), (1, 0)].map(((mother, empty_minutes)) => Left {
    mother,
    place: :beside(0),
    empty_minutes,
  })

  expect weights_and_stories(at_dawn([:willing, :willing], crowd)) == [
    (20, "Thin, as one of 3 lambs on milk for 2. Set back by 50 minutes on an empty belly."),
    (25, "Thin, as one of 3 lambs on milk for 2."),
    (25, "Thin, as one of 3 lambs on milk for 2."),
  ]
}

test "a bottle lamb that's lighter for its hunger says so, and one that isn't doesn't" {
  unwanted = [45, 44].map(empty_minutes => Left { mother: 0, place: :lamp, empty_minutes })
  expect weights_and_stories(at_dawn([:stranger], unwanted)) == [
    (16, "No ewe in milk knew its smell. Set back by 45 minutes on an empty belly."),
    (21, "No ewe in milk knew its smell."),
  ]
}

test "on a flock's night, a bottle lamb's story says whether a full ewe would have had it" {
  settled = Left { mother: 0, place: :beside(0) }
  extras = [0, 45].map(empty_minutes => Left { mother: 0, place: :lamp, empty_minutes })
  shed = at_dawn([:willing], [settled, settled] + extras, is_own_flock: true)
  expect weights_and_stories(shed) == [
    (32, "Thrived."),
    (32, "Thrived."),
    (21, "No ewe who'd have it had room."),
    (16, "No ewe who'd have it had room. Set back by 45 minutes on an empty belly."),
  ]

  expect weights_and_stories(at_dawn([each(:stranger, :dry)], extras, is_own_flock: true))[0]
    == (21, "No ewe in milk knew its smell.")
}

test "an adoption is only said to have held if the lamb was with that ewe at dawn" {
  var shed = two_penned_ewes()
  run_until(edit shed, 62)
  _ = shed.attempt(:carry(dot, :beside(nell)))
  run_until(edit shed, 399)
  expect book(shed)[dot].story == "The adoption held, and it thrived."
  _ = shed.attempt(:carry(dot, :beside(maud)))
  expect book(shed)[dot].story == "Maud wouldn't keep it. Nell took it in at dawn, and it thrived."
}

test "each line of the book agrees with where its lamb was left, and who raised it" (
  night: Night,
  seed: u32,
) {
  var shed = night.begin(seed), dice = random.new(seed)
  blunder(edit shed, edit dice, until: shed.dawn)
  grown = summer.grown_lambs(shed)
  for id, line in lines(shed.ewes, lamb_summers(shed)) {
    left_with = if shed.lambs[id].place is :beside(ewe) { some(shed.ewes[ewe].name) } else { none }
    has_stayed = left_with == line.raised_by
    is_fostered = line.raised_by != line.born_to
    expect line.raised_by == (grown[id].raised_by.map(ewe => shed.ewes[ewe].name) else "the bottle")
    expect line.story.contains("held") == (has_stayed and is_fostered and line.kilos == 32)
    has_parted = line.story.contains("wouldn't keep it") or line.story.contains("had no milk")
    expect has_parted == (left_with is not none and not has_stayed)
  }
}

// What a reader would work out from a story alone.
fn weight_by(story: Str) -> Int {
  fed = if story.cut_text("as one of ").1 is some(crowd) {
    numbers = crowd.words().list().filter_map(word => word.replace(".", "").to_int())
    12 + 80 * numbers[1] / numbers[0] / 4
  } else if story.contains("No ewe in milk") {
    21
  } else {
    32
  }

  if story.contains("Set back") { fed - 5 } else { fed }
}

test "every lamb's story accounts for its weight" (night: Night, seed: u32) {
  var shed = night.begin(seed), dice = random.new(seed)
  blunder(edit shed, edit dice, until: shed.dawn)
  for id, line in lines(shed.ewes, lamb_summers(shed)) {
    expect weight_by(line.story) == line.kilos
    minutes = shed.lambs[id].empty_minutes
    ending = "Set back by {minutes} minutes on an empty belly."
    expect line.story.ends_with(ending) == (minutes >= 45)
  }
}
