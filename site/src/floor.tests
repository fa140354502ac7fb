import ./spring { fewest_ewes, most_ewes }

// The single nights have six, eight and ten ewes.
test "no two bays overlap, and all are on the floor" (is_tall: Bool) {
  floor = Floor { ewes: each(fewest_ewes..=most_ewes), is_tall }
  var bays: List<Bay> = [floor.pen(0), floor.pen(1), floor.pen(2), floor.lamp()]
  for ewe in 0..floor.ewes { bays.push(floor.straw(ewe)) }
  for i, bay in bays {
    expect bay.left + bay.width <= floor.width() and bay.top + bay_height <= floor.height()
    for other in bays[..i] {
      expect other.top != bay.top or (other.middle() - bay.middle()).abs() >= bay_width
    }
  }
}
