import ./summer

test "played to its dawn, the shed behind the title has all 15 lambs thrive" {
  var shown = begin()
  while not shown.is_dawn() { play_a_minute(edit shown) }
  expect (summer.thriving_count(summer.grown_lambs(shown)), shown.lambs.size) == (15, 15)
}
