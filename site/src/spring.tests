import ./samples { any_spring, largest_spring }
import ./shepherds { run_until }
import ./words

test "the founders have the litters and milk of The rush, and names of their own" (seed: u32) {
  ewes = founders(seed)
  expect ewes.map(ewe => (Int(ewe.litter), Int(ewe.milk)))
    == [(1, 3), (3, 2), (2, 2), (2, 0), (1, 2), (3, 2), (2, 2), (1, 2)]
  expect Set.of(ewes.map(ewe => ewe.name)).size == 8 and ewes.all(ewe => ewe.mothers is none)
}

test "a night runs from 10 pm to 5 am with four bottles, and every litter is born by 2 am" (
  seed: u32,
) {
  dealt = each(any_spring(seed), largest_spring(seed))
  var shed = dealt.begin()
  expect (words.clock(shed, 0), words.clock(shed, shed.dawn)) == ("10:00 pm", "5:00 am")
  expect shed.bottles == 4 and shed.is_own_flock
  run_until(edit shed, 240)
  for id, member in dealt.ewes {
    expect shed.lambs.count(lamb => lamb.birth_mother == id) == member.litter
  }

  // So each ewe lambs just when her tag says.
  expect shed.lambs.map(lamb => lamb.born_at) == shed.births.map(birth => birth.minute)
}

test "a ewe comes into the shed as herself, with an empty udder and knowing no smell" (seed: u32) {
  dealt = any_spring(seed)
  for id, ewe in dealt.begin().ewes {
    member = dealt.ewes[id]
    expect (ewe.name, ewe.face, ewe.nose.temper, ewe.udder.feeds)
      == (member.name, member.face, member.temper, member.milk)
    expect ewe.udder.made == 0 and ewe.nose.memories.is_empty() and not ewe.has_lambed()
  }
}

test "a year is always dealt the same way, and the next has other smells and due times" {
  dealt = largest_spring(7)
  (first, next) = (dealt.begin(), Spring { ..dealt, year: dealt.year + 1 }.begin())
  expect dealt.begin() == first
  expect next.ewes.map(ewe => ewe.scent) != first.ewes.map(ewe => ewe.scent)
  expect next.births.map(birth => birth.minute) != first.births.map(birth => birth.minute)
}

test "thirty lambs have thirty names, and none has a ewe's, however many are taken" (seed: u32) {
  var dice = random.new(seed)
  taken_names = dice.sample(lamb_names, most_taken_names)
  names = Spring { ..largest_spring(seed), taken_names }.begin().births.map(birth => birth.name)
  expect Set.of(names).size == 30 and not names.any(name => taken_names.has(name))
}
