import ./summer

test "played to its dawn, the shed behind the title has all 15 lambs thrive" {
  var shown = demonstration()
  advice.follow_until(edit shown, shown.dawn, adviser: advice.routine_tip)
  expect (summer.thriving_count(summer.flock(shown)), shown.lambs.size) == (15, 15)
}
