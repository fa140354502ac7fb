// A small shed for tests, whose numbers are easy to work with by hand.
import ./ewe { Ewe }
import ./scent { Scent }
import ./shed { Birth, Shed }

pub const maud = 0
pub const nell = 1
pub const pip = 0
pub const dot = 1
pub const fig = 2

// Maud has twins, Pip and Dot, and milk for one. Nell has Fig an hour in, and milk for two.
pub fn two_ewes(seed: Int = 0) -> Shed {
  ewes: List<Ewe> = [
    Ewe("Maud", :white, Scent { x: -400, y: 0 }, :steady, 1),
    Ewe("Nell", :black, Scent { x: 400, y: 0 }, :steady, 2),
  ]

  births: List<Birth> = [
    Birth { name: "Pip", mother: maud, minute: 1, coat: Scent { x: -400, y: 400 } },
    Birth { name: "Dot", mother: maud, minute: 3, coat: Scent { x: -400, y: -400 } },
    Birth { name: "Fig", mother: nell, minute: 60, coat: Scent { x: 800, y: 0 } },
  ]

  Shed(ewes, births, 400, 2, seed)
}

// With both ewes in pens, no lamb wanders.
pub fn two_penned_ewes() -> Shed {
  var shed = two_ewes()
  _ = shed.attempt(:pen(maud, 0))
  _ = shed.attempt(:pen(nell, 1))
  shed
}

// Dot has come from the far side of the map, and Nell, who is fussy, has just finished licking it.
// That leaves it 551 from her own smell, so there's a gap between the two circles that she accepts.
pub fn far_lamb_licked() -> Shed {
  ewes: List<Ewe> = [
    Ewe("Maud", :white, Scent { x: -640, y: 0 }, :steady, 1),
    Ewe("Nell", :black, Scent { x: 640, y: 0 }, :fussy, 2),
  ]

  births: List<Birth> = [
    Birth { name: "Pip", mother: maud, minute: 1, coat: Scent { x: -640, y: 340 } },
    Birth { name: "Dot", mother: maud, minute: 2, coat: Scent { x: -980, y: 0 } },
    Birth { name: "Fig", mother: nell, minute: 3, coat: Scent { x: 640, y: 340 } },
  ]

  var shed = Shed(ewes, births, 400, 2, 0)
  _ = shed.attempt(:pen(maud, 0))
  _ = shed.attempt(:pen(nell, 1))
  run_until(edit shed, 3)
  _ = shed.attempt(:carry(dot, :beside(nell)))
  run_until(edit shed, 14)
  shed
}

pub fn run_until(edit shed: Shed, minute: Int) {
  while shed.minute < minute and not shed.is_dawn() { shed.tick() }
}
