import ./nights { Night }
import ./samples { at_dawn, dot, maud, nell, two_penned_ewes }
import ./shepherds { run_until }

test "the clock goes through midnight" {
  shed = Night.moon.begin(1)
  expect [0, 119, 120, 185, 420].map(minute => clock(shed, minute))
    == ["10:00 pm", "11:59 pm", "12:00 am", "1:05 am", "5:00 am"]
}

test "a ewe's tag counts a twin that's on its way, and not a lamb that she refuses" {
  var shed = two_penned_ewes()
  shed.tick()
  expect (milk_status(shed, maud), milk_status(shed, nell)) == ("1 too many", "due 11:20 pm")
  run_until(edit shed, 100)
  _ = shed.attempt(:carry(dot, :beside(nell)))
  expect (milk_status(shed, maud), milk_status(shed, nell)) == ("just enough", "room for 1")
  _ = shed.attempt(:rub(dot, nell))
  expect milk_status(shed, nell) == "just enough"
}

test "a ewe who's short of a bottle says what she has, unless she could never hold enough" {
  var shed = two_penned_ewes()
  run_until(edit shed, 60)
  expect snag(shed, :too_little_milk(nell))
    == "Nell has only 127 ml of milk, and a bottle takes 240 ml."
  expect snag(shed, :too_little_milk(maud)) == "Maud never has enough milk to fill a bottle."
  expect snag(at_dawn([:dry], []), :too_little_milk(0))
    == "Ewe 0 never has enough milk to fill a bottle."
}
