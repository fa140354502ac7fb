// The picture of the shed, with everyone in it.
import ./animals { EweFigure, EwePose, LambFigure, LambPose }
import ./arrow { Arrow }
import ./chores { Chore }
import ./floor { Bay, Point, bay_height }
import ./game
import ./hand
import ./lamb { EweId, Lamb, LambId }
import ./measures {
  Extent, bottle_margin, ewe_middle, lamb_margin, lamb_middle, sheaf_margin_radius,
}
import ./pens { pen_count }
import ./pieces { Piece }
import ./scenery { Scenery }
import ./shed { Shed }
import ./supplies { Bottles, Carried, PenBedding }
import ./tags { EweTag, LambTag, Verdict }

const sunrise_minutes = 70.0

// A finger's click needn't land where it pressed, so clicks are heard here and not by each animal.
pub view Stage() {
  <div role="presentation" on.click={hand.click(event)}><Picture/></div>
}

view Picture() {
  live daylight = max(1.0 - F64(game.shed.dawn - game.shed.minute) / sunrise_minutes, 0.0)

  <svg
    id="shed"
    viewBox="0 0 {hand.floor.width()} {hand.floor.height()}"
    role="group"
    aria-label="The shed"
    on.pointerdown={hand.grab(event)}
    on.pointermove={hand.move(event)}
    on.pointerup={hand.release(event)}
    on.pointercancel={hand.lose_pointer(event)}
  >
    <Scenery floor={hand.floor} daylight={@daylight}/>
    if hand.drop is some(:chore(chore)) { <Target shed={game.shed} chore={chore}/> }
    <Margins shed={game.shed}/>
    for id in game.shed.ewe_ids() { <StandingEwe shed={game.shed} id={id}/> }
    for id in game.shed.lamb_ids() { <StandingLamb shed={game.shed} id={id}/> }
    for pen in 0..pen_count { <PenBedding shed={game.shed} pen={pen}/> }
    <Bottles count={game.shed.bottles}/>
    if hand.piece is none and game.tip?.chore(game.shed) is some(chore) {
      <Arrow shed={game.shed} floor={hand.floor} chore={chore}/>
    }
    if hand.point is some(point) { <Carried shed={game.shed} at={point}/> }
  </svg>
}

// A press that just misses something small still picks it. These margins can't be seen, so they lie
// behind everything that can.
view Margins(shed: Shed) {
  for id in shed.lamb_ids() {
    <Margin piece={:lamb(id)} spot={hand.floor.lamb_spot(shed, id)}>
      <Rectangle extent={lamb_margin}/>
    </Margin>
  }
  for pen in 0..pen_count {
    ewe = shed.pens.occupant(pen) else continue
    if shed.ewes[ewe].has_lambed() {
      <Margin piece={:bedding(ewe)} spot={hand.floor.bedding_spot(pen)}>
        <circle r={sheaf_margin_radius}/>
      </Margin>
    }
  }
  for bottle in 0..shed.bottles {
    <Margin piece={:bottle} spot={hand.floor.bottle_spot(bottle)}>
      <Rectangle extent={bottle_margin}/>
    </Margin>
  }
}

view Margin(piece: Piece, spot: Point, children: view()) {
  <g class="margin" data-piece={hand.mark(piece)} style.translate="{spot.x}px {spot.y}px">
    children()
  </g>
}

view Rectangle(extent: Extent) {
  <rect
    x={-extent.left}
    y={-extent.above}
    width={extent.left + extent.right}
    height={extent.above + extent.below}
  />
}

// Lights up the place or the lamb that a drag would end on.
view Target(shed: Shed, chore: Chore) {
  match chore {
    :carry(_, place) => <LitBay bay={hand.floor.bay_of(shed, place)}/>
    :pen(_, pen) => <LitBay bay={hand.floor.pen(pen)}/>
    :turn_out(ewe) => <LitBay bay={hand.floor.straw(ewe)}/>
    :rub(lamb, _) | :bottle(lamb) => {
      spot = hand.floor.lamb_spot(shed, lamb)
      <circle class="target" cx={spot.x + 3.0} cy={spot.y - 14.0} r="40"/>
    }
    :fill_bottle(_) => {}
  }
}

view LitBay(bay: Bay) {
  <rect
    class="target"
    x={bay.left + 4.0}
    y={bay.top + 2.0}
    width={bay.width - 8.0}
    height={bay_height - 4.0}
    rx="18"
  />
}

// An animal that stands on its spot, or hangs from the pointer by its middle while it's carried.
// `height` is how far that is above its feet.
view Animal(piece: Piece, spot: Point, height: F64, children: view(), ...g) {
  live carried_at = if hand.piece == piece { hand.point } else { none }
  live at = @carried_at.map(point => Point { ..point, y: point.y + height }) else spot

  <g
    class="piece"
    role="button"
    tabindex="0"
    aria-pressed={hand.picked == piece}
    class.held={@carried_at is not none}
    style.translate="{@at.x}px {@at.y}px"
    data-piece={hand.mark(piece)}
    on.keydown.enter={hand.pick_by_key(piece)}
    on.keydown.space.prevent={hand.pick_by_key(piece)}
    ...
  >
    <ellipse class="ring" cy="-2" rx={height * 1.55} ry={height * 0.4}/>
    children()
  </g>
}

view StandingEwe(shed: Shed, id: EweId) {
  ewe = shed.ewes.get(id) else return
  fullness = F64(ewe.udder.stock()) / F64(max(ewe.udder.room(), 1))

  <Animal
    piece={:ewe(id)}
    spot={hand.floor.ewe_spot(shed, id)}
    height={-ewe_middle.y}
    id="ewe-{id}"
    class="ewe"
    aria-label={ewe.name}
  >
    <EweFigure face={ewe.face} scent={ewe.scent} pose={ewe_pose(shed, id)} fullness={fullness}/>
    <EweTag shed={shed} id={id}/>
    if hand.piece is some(:lamb(lamb)) { <Verdict shed={shed} ewe={id} lamb={lamb}/> }
  </Animal>
}

// A lamb has its birth mother's face, whoever it's with.
view StandingLamb(shed: Shed, id: LambId) {
  lamb = shed.lambs.get(id) else return

  <Animal
    piece={:lamb(id)}
    spot={hand.floor.lamb_spot(shed, id)}
    height={-lamb_middle.y}
    id="lamb-{id}"
    class="lamb"
    aria-label={lamb.name}
  >
    <LambFigure
      face={shed.ewes[lamb.birth_mother].face}
      scent={lamb.scent()}
      pose={lamb_pose(lamb)}
      wears_straw={lamb.bedding is not none}
    />
    <LambTag shed={shed} id={id}/>
  </Animal>
}

fn ewe_pose(shed: Shed, id: EweId) -> EwePose {
  activities = shed.lambs_beside(id).map(lamb => shed.lambs[lamb].activity)
  if not shed.ewes[id].has_lambed() { return :lying }
  if activities.has(:licked) { return :licking }
  if activities.has(:nudged) { :nudging } else { :standing }
}

fn lamb_pose(lamb: Lamb) -> LambPose {
  match lamb.activity {
    :sucking => :sucking
    :nudged => :nudged
    else => if lamb.is_hungry() { :bleating } else { :standing }
  }
}
