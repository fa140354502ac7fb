import ./samples { dot, far_lamb_licked, nell, pip, run_until, two_penned_ewes }

// Nell's window is from minute 60 to 90. Pip is older than Dot, so Pip waits if both are there.
test "a ewe is said to be able to learn a lamb just when she then does" {
  var shed = two_penned_ewes()
  run_until(edit shed, each(60..92))
  if each(false, true) { _ = shed.attempt(:carry(dot, :beside(nell))) }
  promise = of(shed, nell, pip)
  _ = shed.attempt(:carry(pip, :beside(nell)))
  run_until(edit shed, 95)
  expect promise == if shed.ewes[nell].licked.has(pip) { :can_learn } else { :refuses }
}

test "a licked lamb that her own milk will turn her against is only accepted for now" {
  var shed = far_lamb_licked()
  expect shed.ewes[nell].licked.has(dot) and of(shed, nell, dot) == :for_now
  run_until(edit shed, 100)
  expect shed.lambs[dot].activity == :nudged and of(shed, nell, dot) == :refuses
  _ = shed.attempt(:rub(dot, nell))
  run_until(edit shed, 200)
  expect of(shed, nell, dot) == :accepts
}
