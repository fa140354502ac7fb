test "a ewe gives what she has, and then nothing until she has made more" {
  var udder = Udder(1)
  udder.come_into_milk()
  expect udder.give(50) == 50
  expect udder.give(50) == 10
  expect udder.give(50) == 0
  udder.make_for_a_minute()
  expect udder.give(50) == 4
}

test "an udder stops filling when it's full, and a dry one never starts" {
  for (feeds, full) in [(0, 0), (1, 150), (3, 450)] {
    var udder = Udder(feeds)
    udder.come_into_milk()
    for _ in 0..200 { udder.make_for_a_minute() }
    expect udder.stock() == full
  }
}

test "a ewe's first milk, and what she makes in a minute, go by how many lambs she can feed" {
  for (feeds, first, each_minute) in [(0, 0, 0), (1, 60, 4), (2, 120, 7), (3, 180, 10)] {
    var udder = Udder(feeds)
    udder.come_into_milk()
    expect udder.give(1000) == first
    udder.make_for_a_minute()
    expect udder.give(1000) == each_minute
  }
}
