import ./samples { dot, maud, nell, run_until, two_penned_ewes }

fn book(take shed: Shed) -> List<Line> {
  run_until(edit shed, 400)
  lines(shed, summer.flock(shed))
}

test "it says when an adoption came undone, and what that cost" {
  var shed = two_penned_ewes()
  run_until(edit shed, 398)
  _ = shed.attempt(:carry(dot, :beside(nell)))
  _ = shed.attempt(:rub(dot, nell))
  expect book(shed).map(line => (line.lamb, line.raised_by, line.kilos, line.story)) == [
    ("Pip", "Maud", 22, "Thin, as one of 2 lambs on milk for 1."),
    ("Dot", "Maud", 17, "Nell wouldn't keep it. Thin, as one of 2 lambs on milk for 1."),
    ("Fig", "Nell", 32, "Thrived."),
  ]
}

test "a bottle lamb still has its birth mother in the book" {
  var shed = two_penned_ewes()
  run_until(edit shed, 3)
  _ = shed.attempt(:carry(dot, :lamp))
  line = book(shed)[dot]
  expect (line.born_to, line.raised_by, line.story)
    == ("Maud", "the bottle", "No ewe in milk knew its smell.")
}

test "a setback is given in minutes" {
  var shed = two_penned_ewes()
  run_until(edit shed, 3)
  _ = shed.attempt(:carry(dot, :lamp))

  // Dot's 120 ml last an hour under the lamp, and she's still empty when she first sucks.
  run_until(edit shed, 112)
  _ = shed.attempt(:carry(dot, :beside(nell)))
  _ = shed.attempt(:rub(dot, nell))
  expect book(shed)[dot].story == "Set back by 50 minutes on an empty belly."
}

test "an adoption is only said to have held if the lamb was with that ewe at dawn" {
  var shed = two_penned_ewes()
  run_until(edit shed, 62)
  _ = shed.attempt(:carry(dot, :beside(nell)))
  run_until(edit shed, 399)
  expect book(shed)[dot].story == "The adoption held, and it thrived."
  _ = shed.attempt(:carry(dot, :beside(maud)))
  expect book(shed)[dot].story == "Maud wouldn't keep it. Nell took it in at dawn, and it thrived."
}
