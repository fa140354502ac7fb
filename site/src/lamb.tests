fn newborn() -> Lamb { Lamb("Pip", 0, 0, Scent { x: 0, y: 0 }) }

fn Lamb.live_for(edit self, minutes: Int) {
  for _ in 0..minutes { @live_a_minute() }
}

test "bedding hides a lamb's smell for half an hour, and then fades to nothing" {
  var lamb = newborn()
  lamb.rub_with(Scent { x: 800, y: 0 })
  lamb.live_for(30)
  expect lamb.scent().x == 800
  lamb.live_for(25)
  expect lamb.scent().x == 400
  lamb.live_for(25)
  expect lamb.scent().x == 0 and lamb.bedding is none
}

test "bedding fades toward the smell that the lamb has now, and a second rub starts afresh" {
  var lamb = newborn()
  lamb.rub_with(Scent { x: 800, y: -400 })
  lamb.live_for(31)
  expect lamb.scent() == Scent { x: 784, y: -392 }
  lamb.take_on(Scent { x: -400, y: 200 }, 50)
  lamb.live_for(48)
  expect lamb.scent() == Scent { x: -180, y: 90 }
  lamb.rub_with(Scent { x: 0, y: 700 })
  lamb.live_for(55)
  expect lamb.scent() == Scent { x: -100, y: 400 }
}

test "only the minutes with nothing in its belly are counted as empty" {
  var lamb = newborn()
  lamb.live_for(40)
  expect (lamb.belly, lamb.empty_minutes) == (0, 0)
  lamb.live_for(7)
  lamb.drink_bottle()
  lamb.live_for(10)
  expect (lamb.belly, lamb.empty_minutes) == (210, 7)
}

test "milk lasts longer under the lamp" {
  var lamb = newborn()
  lamb.go_to(:lamp)
  lamb.live_for(40)
  expect lamb.belly == 40
}
