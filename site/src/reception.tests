import ./nights { Night }
import ./samples { dot, far_lamb_licked, nell, pip, run_until, two_penned_ewes }

// Nell's window is from minute 60 to 90. Pip is older than Dot, so Pip waits if both are there.
test "a ewe is said to be able to learn a lamb just when she then does" {
  var shed = two_penned_ewes()
  run_until(edit shed, each(60..92))
  if each(false, true) { _ = shed.attempt(:carry(dot, :beside(nell))) }
  promise = of(shed, nell, pip)
  _ = shed.attempt(:carry(pip, :beside(nell)))
  run_until(edit shed, 95)
  expect promise == if shed.ewes[nell].licked.has(pip) { :can_learn } else { :refuses }
}

test "a licked lamb that her own milk will turn her against is only accepted for now" {
  var shed = far_lamb_licked()
  expect shed.ewes[nell].licked.has(dot) and of(shed, nell, dot) == :for_now
  run_until(edit shed, 100)
  expect shed.lambs[dot].activity == :nudged and of(shed, nell, dot) == :refuses
  _ = shed.attempt(:rub(dot, nell))
  run_until(edit shed, 200)
  expect of(shed, nell, dot) == :accepts
}

// On this night Olive, who is ewe 4, has triplets at 130, 132 and 134. Her window has five turns.
test "the turns of lambs that she has yet to bear are counted" {
  var shed = Night.quiet.begin(2)
  run_until(edit shed, 130)
  _ = shed.attempt(:pen(4, 0))
  for lamb in [4, 3] { _ = shed.attempt(:carry(lamb, :beside(4))) }
  expect [3, 0].map(lamb => of(shed, 4, lamb)) == [:can_learn, :refuses]
  _ = shed.attempt(:carry(0, :beside(4)))
  run_until(edit shed, 160)
  expect [3, 0].map(lamb => shed.ewes[4].licked.has(lamb)) == [true, false]
}
