const origin = Scent { x: 0, y: 0 }

test "a scent on the edge of the reach is within it, and one step further isn't" {
  expect origin.is_within(500, Scent { x: 300, y: -400 })
  expect not origin.is_within(500, Scent { x: 301, y: -400 })
}

test "mixing moves a scent by that share of the way" {
  from = Scent { x: 100, y: -200 }
  expect from.toward(Scent { x: -300, y: 600 }, 25) == Scent { x: 0, y: 0 }
}
