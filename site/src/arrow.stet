// An arrow that shows the drag that the old shepherd has in mind.
import ./chores { Chore }
import ./floor { Floor, Point }
import ./lamb { EweId, LambId }
import ./measures { ewe_middle, lamb_patch }
import ./shed { Shed }

pub view Arrow(shed: Shed, floor: Floor, chore: Chore) {
  (from, to) = ends(shed, floor, chore)

  // It bows to one side, like a throw.
  bend = Point {
    x: (from.x + to.x) / 2.0 + (to.y - from.y) * 0.15,
    y: (from.y + to.y) / 2.0 - (to.x - from.x).abs() * 0.15,
  }

  <g class="arrow">
    <marker
      id="arrowhead"
      viewBox="0 0 10 10"
      refX="5"
      refY="5"
      markerWidth="4.5"
      markerHeight="4.5"
      orient="auto"
    >
      <path class="head" d="M 0 0 L 10 5 L 0 10 Z"/>
    </marker>
    <circle cx={from.x} cy={from.y} r="27"/>
    <path
      class="line"
      d="M {from.x} {from.y} Q {bend.x} {bend.y} {to.x} {to.y}"
      marker-end="url(#arrowhead)"
    />
  </g>
}

fn ends(shed: Shed, floor: Floor, chore: Chore) -> (Point, Point) {
  match chore {
    :carry(lamb, place) => (on_lamb(shed, floor, lamb), floor.bay_of(shed, place).center())
    :rub(lamb, ewe) => {
      pen = shed.pens.pen_of(ewe) else panic("bedding is only advised for a penned ewe")
      (floor.bedding_spot(pen), on_lamb(shed, floor, lamb))
    }
    :bottle(lamb) => (floor.bottle_spot(0), on_lamb(shed, floor, lamb))
    :pen(ewe, pen) => (on_ewe(shed, floor, ewe), floor.pen(pen).center())
    :turn_out(ewe) => (on_ewe(shed, floor, ewe), floor.straw(ewe).center())
    :fill_bottle(_) => panic("filling a bottle is never advised")
  }
}

fn on_lamb(shed: Shed, floor: Floor, lamb: LambId) -> Point {
  feet = floor.lamb_spot(shed, lamb)
  Point { ..feet, y: feet.y + lamb_patch.y }
}

fn on_ewe(shed: Shed, floor: Floor, ewe: EweId) -> Point {
  floor.ewe_spot(shed, ewe).plus(ewe_middle)
}
