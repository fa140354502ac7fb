import ./samples { dot, maud, nell, two_ewes }
import ./shepherds { run_until }

fn has_strayed(shed: Shed) -> Bool { shed.diary.any(entry => entry.event is :strayed(_, _)) }

test "no lamb gets into a pen or out of one by itself" (seed: u16) {
  var shed = two_ewes(seed)
  _ = shed.attempt(:pen(each(maud, nell), 0))
  run_until(edit shed, 400)
  expect not has_strayed(shed)
}

test "a lamb that's shut out of its mother's pen can't answer her call" (seed: u16) {
  var shed = two_ewes(seed)
  _ = shed.attempt(:pen(maud, 0))
  run_until(edit shed, 100)
  _ = shed.attempt(:carry(dot, :beside(nell)))
  run_until(edit shed, 400)
  expect shed.ewes[maud].accepts(shed.lambs[dot]) and not has_strayed(shed)
}

test "in the open, a twin that's left waiting sometimes misses its mother's window" {
  var lost = 0
  for seed in 0..100 {
    var shed = two_ewes(seed)
    run_until(edit shed, 35)
    if not shed.ewes[maud].accepts(shed.lambs[dot]) { lost += 1 }
  }

  expect 1 <= lost <= 50
}

test "a lamb under the lamp stays there" (seed: u16) {
  var shed = two_ewes(seed)
  run_until(edit shed, 3)
  _ = shed.attempt(:carry(dot, :lamp))
  run_until(edit shed, 400)
  expect shed.lambs[dot].place == :lamp
}
