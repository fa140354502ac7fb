import ./nights { Night }
import ./pieces { Piece }
import ./samples { long_drag }
import ./shepherds { make_advised_move }

test "dragging along the arrow does what the advice says" (night: Night, seed: u32, is_tall: Bool) {
  var shed = night.begin(seed)
  floor = Floor { ewes: shed.ewes.size, is_tall }
  while shed.minute < 140 {
    before = shed
    if make_advised_move(edit shed)?.chore is some(chore) {
      piece: Piece = match chore {
        :carry(lamb, _) => :lamb(lamb)
        :rub(_, ewe) => :bedding(ewe)
        :bottle(_) => :bottle
        :pen(ewe, _) | :turn_out(ewe) => :ewe(ewe)
        :fill_bottle(_) => panic("filling a bottle is never advised")
      }

      (_, tip_of_arrow) = ends(before, floor, chore)
      expect pieces.drop(before, floor, piece, tip_of_arrow, long_drag) == :chore(chore)
    }

    shed.tick()
  }
}
