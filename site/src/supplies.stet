// The bedding and the bottles, which are dragged onto lambs.
import ./floor { Point }
import ./hand
import ./lamb { EweId }
import ./measures { sheaf_radius }
import ./notes { Scented }
import ./pens { PenId }
import ./shed { Shed }

pub view PenBedding(shed: Shed, pen: PenId) {
  ewe = shed.pens.occupant(pen) else return
  wait = shed.pens.wait_for_bedding(ewe, shed.minute) else return
  spot = hand.floor.bedding_spot(pen)

  if shed.ewes[ewe].has_lambed() {
    <g
      class="bedding"
      class.fresh={wait > 0}
      role="img"
      aria-label="{shed.ewes[ewe].name}'s bedding"
      transform="translate({spot.x} {spot.y})"
      data-piece={hand.mark(:bedding(ewe))}
    >
      <Sheaf shed={shed} ewe={ewe}/>
      if wait > 0 { <text y="5">"{wait}"</text> }
    </g>
  }
}

pub view Bottles(count: Int) {
  for i in 0..count {
    spot = hand.floor.bottle_spot(i)
    <g
      class="bottle"
      role="img"
      aria-label="Bottle {i + 1}"
      transform="translate({spot.x} {spot.y})"
      data-piece={hand.mark(:bottle)}
    >
      <Bottle/>
    </g>
  }
}

// The supply that's being dragged. An animal that's dragged moves itself.
pub view Carried(shed: Shed, at: Point) {
  <g class="carried" transform="translate({at.x} {at.y}) rotate(-25)">
    match hand.piece {
      some(:bedding(ewe)) => <Sheaf shed={shed} ewe={ewe}/>
      some(:bottle) => <Bottle/>
      else => {}
    }
  </g>
}

view Sheaf(shed: Shed, ewe: EweId) {
  <Scented scent={shed.ewes[ewe].scent}>
    <circle class="halo" r={sheaf_radius}/>
    <path class="stalks" d="M -12 -14 L 10 15 M -5 -17 L 4 17 M 4 -17 L -4 17 M 12 -14 L -10 15"/>
    <path class="twine" d="M -5 1 h 10"/>
  </Scented>
}

view Bottle() {
  <path d="M -6 -16 Q -3 -20 -3 -27 a 3 3 0 0 1 6 0 Q 3 -20 6 -16" fill="#d9573d"/>
  <rect class="glass" x="-10" y="-15" width="20" height="38" rx="6"/>
  <path d="M 2 -4 h 5 M 2 4 h 5 M 2 12 h 5" stroke="#b9c4c8" stroke-width="1.5"/>
}
