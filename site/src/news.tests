import ./samples { dot, nell, pip, run_until, two_penned_ewes }

test "the old shepherd doesn't say that all's well while a lamb has nowhere to go" {
  var shed = two_penned_ewes()
  run_until(edit shed, 20)
  expect advice.tip(shed) is none
  expect lull(shed).starts_with("There are more lambs than milk for now.")
}

test "the diary names the right ewe and lamb" {
  var shed = two_penned_ewes()
  run_until(edit shed, 60)
  events: List<Event> = [
    :strayed(pip, nell),
    :refused(nell, pip),
    :adopted(nell, pip),
    :hungry(dot),
  ]
  expect events.map(event => entry(shed, event)) == [
    "Pip wanders over to Nell.",
    "Nell nudges Pip away.",
    "Pip now passes with Nell, even without bedding.",
    "Dot is getting hungry.",
  ]
}
