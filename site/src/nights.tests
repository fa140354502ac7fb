import ./lamb { Lamb }
import ./shepherds { any_chore, run_until }

test "every night has just enough milk, and all its lambs come well before dawn" (
  night: Night,
  seed: u32,
) {
  var shed = night.begin(seed)
  expect shed.ewes.sum(ewe => ewe.udder.feeds) == night.lamb_count()
  run_until(edit shed, shed.dawn - 80)
  expect shed.lambs.size == night.lamb_count()
  expect Set.of(shed.lambs.map(lamb => lamb.name)).size == shed.lambs.size
}

test "a seed always deals the same night, and another seed deals another" {
  expect Night.rush.begin(5) == Night.rush.begin(5)
  expect Night.rush.begin(5).ewes != Night.rush.begin(6).ewes
}

test "a seed deals the night that it did before there were flocks to keep" {
  last_born = Night.all.map(night => {
    shed = night.begin(11)
    birth = shed.births[shed.births.size - 1]
    mother = shed.ewes[birth.mother]
    "{birth.name} {birth.coat.x} {birth.coat.y} {mother.name} {mother.nose.temper.label}"
  })

  expect last_born
    == ["Bean 100 290 Tilda steady", "Ash 825 -307 Rhona fussy", "Dot 393 -891 Rhona fussy"]
}

// This watches from outside, so it also covers the code that brings a ewe and a lamb together.
test "whatever the shepherd does, milk only goes from a ewe to a lamb beside her that she accepts" (
  night: Night,
  seed: u32,
) {
  var shed = night.begin(seed), dice = random.new(seed)
  while not shed.is_dawn() {
    _ = shed.attempt(any_chore(edit dice, shed))
    before = shed
    shed.tick()
    var drunk = List.filled(shed.ewes.size, 0)
    for id, lamb in shed.lambs {
      milk = lamb.suckled - (before.lambs.get(id)?.suckled else 0)
      if milk == 0 { continue }
      :beside(ewe) = lamb.place else panic("it sucked under the lamp")
      drunk[ewe] += milk

      // Nursing has changed its coat since she sniffed it, so this goes by the coat that it had.
      newborn = Lamb(lamb.name, lamb.birth_mother, shed.minute, shed.births[id].coat)
      var sniffed = copy before.lambs.get(id) else newborn
      sniffed.live_a_minute()
      expect shed.ewes[ewe].accepts(sniffed)
    }

    for id, ewe in shed.ewes {
      expect ewe.udder.given - before.ewes[id].udder.given == drunk[id]
    }
  }
}

test "whatever the shepherd does, a ewe learns just her own smell and those of lambs she licks" (
  night: Night,
  seed: u32,
) {
  set_time_limit(120s)
  var shed = night.begin(seed), dice = random.new(seed)
  while not shed.is_dawn() {
    _ = shed.attempt(any_chore(edit dice, shed))
    before = shed.ewes
    shed.tick()
    for id, ewe in shed.ewes {
      var known = before[id].nose.memories.map(memory => memory.scent)
      if known.is_empty() and shed.lambs.any(lamb => lamb.birth_mother == id) {
        known.push(ewe.scent)
      }

      for licked in ewe.licked[before[id].licked.size..] {
        expect shed.lambs[licked].place == :beside(id)
        known.push(shed.lambs[licked].scent())
      }

      expect ewe.nose.memories.map(memory => memory.scent) == known
    }
  }
}
