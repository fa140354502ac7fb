import ./samples { dot, nell, pip, run_until, two_penned_ewes }

// Nell's window is from minute 60 to 90. Pip is older than Dot, so Pip waits if both are there.
test "a ewe is said to be able to learn a lamb just when she then does" {
  var shed = two_penned_ewes()
  run_until(edit shed, each(60..92))
  if each(false, true) { _ = shed.attempt(:carry(dot, :beside(nell))) }
  promise = of(shed, nell, pip)
  _ = shed.attempt(:carry(pip, :beside(nell)))
  run_until(edit shed, 95)
  expect promise == if shed.ewes[nell].licked.has(pip) { :can_learn } else { :refuses }
}
