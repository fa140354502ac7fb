import ./nights { Night }

test "no two bays overlap, and all are on the floor" (night: Night, is_tall: Bool) {
  floor = Floor { ewes: night.ewe_count(), is_tall }
  var bays: List<Bay> = [floor.pen(0), floor.pen(1), floor.pen(2), floor.lamp()]
  for ewe in 0..floor.ewes { bays.push(floor.straw(ewe)) }
  for i, bay in bays {
    expect bay.left + bay.width <= floor.width() and bay.top + bay_height <= floor.height()
    for other in bays[..i] {
      expect other.top != bay.top or (other.middle() - bay.middle()).abs() >= bay_width
    }
  }
}
