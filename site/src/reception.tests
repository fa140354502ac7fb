import ./nights { Night }
import ./samples { dot, far_lamb_licked, nell, pip, two_penned_ewes }
import ./shepherds { run_until }

// Nell's window is from minute 60 to 90. Pip is older than Dot, so Pip waits if both are there.
test "a ewe is said to be able to learn a lamb just when she then does" {
  var shed = two_penned_ewes()
  run_until(edit shed, each(60..92))
  if each(false, true) { _ = shed.attempt(:carry(dot, :beside(nell))) }
  promise = of(shed, nell, pip)
  _ = shed.attempt(:carry(pip, :beside(nell)))
  run_until(edit shed, 95)
  expect promise == if shed.ewes[nell].licked.has(pip) { :can_learn } else { :refuses }
}

test "a licked lamb from far away is accepted until dawn, though its smell never gets near hers" {
  var shed = far_lamb_licked()
  expect shed.ewes[nell].licked.has(dot)
  while not shed.is_dawn() {
    expect of(shed, nell, dot) == :accepts and shed.lambs[dot].activity != :nudged
    shed.tick()
  }

  // The circle that she learned ends at 289, and its feeds move a smell 7 or more from here.
  expect shed.lambs[dot].coat.x == 283
}

test "in bedding, a licked lamb is accepted only for now, until its own smell is near hers" {
  var shed = far_lamb_licked()
  run_until(edit shed, 100)
  _ = shed.attempt(:rub(dot, nell))
  expect shed.ewes[nell].would_keep(shed.lambs[dot]) and of(shed, nell, dot) == :for_now
  run_until(edit shed, 179)
  expect shed.lambs[dot].bedding is not none and of(shed, nell, dot) == :accepts
  run_until(edit shed, 200)
  expect of(shed, nell, dot) == :accepts
}

// On this night Olive, who is ewe 4, has triplets at 130, 132 and 134. Her window has five turns.
test "whether a ewe can learn a lamb allows for the turns of those that she has yet to bear" {
  var shed = Night.quiet.begin(2)
  run_until(edit shed, 130)
  _ = shed.attempt(:pen(4, 0))
  for lamb in [4, 3] { _ = shed.attempt(:carry(lamb, :beside(4))) }
  expect [3, 0].map(lamb => of(shed, 4, lamb)) == [:can_learn, :refuses]
  _ = shed.attempt(:carry(0, :beside(4)))
  run_until(edit shed, 160)
  expect [3, 0].map(lamb => shed.ewes[4].licked.has(lamb)) == [true, false]
}
