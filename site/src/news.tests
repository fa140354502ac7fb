import ./samples { run_until, two_penned_ewes }

test "the old shepherd doesn't say that all's well while a lamb has nowhere to go" {
  var shed = two_penned_ewes()
  run_until(edit shed, 20)
  expect advice.tip(shed) is none
  expect lull(shed).starts_with("There are more lambs than milk for now.")
}
