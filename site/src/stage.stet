// The picture of the shed, with everyone in it.
import ./animals { EweFigure, EwePose, LambFigure, LambPose }
import ./floor { Floor }
import ./game
import ./lamb { EweId, Lamb, LambId }
import ./scenery { Scenery }
import ./shed { Shed }
import ./tags { EweTag, LambTag }

const sunrise_minutes = 70.0

live floor = Floor { ewes: game.shed.ewes.size, is_tall: false }

pub view Stage() {
  live daylight = max(1.0 - F64(game.shed.dawn - game.shed.minute) / sunrise_minutes, 0.0)

  <svg
    id="shed"
    viewBox="0 0 {@floor.width()} {@floor.height()}"
    role="group"
    aria-label="The shed"
  >
    <Scenery floor={@floor} daylight={@daylight}/>
    for id in game.shed.ewe_ids() { <StandingEwe shed={game.shed} id={id}/> }
    for id in game.shed.lamb_ids() { <StandingLamb shed={game.shed} id={id}/> }
  </svg>
}

view StandingEwe(shed: Shed, id: EweId) {
  ewe = shed.ewes.get(id) else return
  spot = @floor.ewe_spot(shed, id)
  fullness = F64(ewe.udder.stock()) / F64(max(ewe.udder.room(), 1))

  <g class="piece ewe" aria-label={ewe.name} style.translate="{spot.x}px {spot.y}px">
    <EweFigure face={ewe.face} scent={ewe.scent} pose={ewe_pose(shed, id)} fullness={fullness}/>
    <EweTag shed={shed} id={id}/>
  </g>
}

// A lamb has its birth mother's face, whoever it's with.
view StandingLamb(shed: Shed, id: LambId) {
  lamb = shed.lambs.get(id) else return
  spot = @floor.lamb_spot(shed, id)

  <g class="piece lamb" aria-label={lamb.name} style.translate="{spot.x}px {spot.y}px">
    <LambFigure
      face={shed.ewes[lamb.birth_mother].face}
      scent={lamb.scent()}
      pose={lamb_pose(lamb)}
      wears_straw={lamb.bedding is not none}
    />
    <LambTag lamb={lamb}/>
  </g>
}

fn ewe_pose(shed: Shed, id: EweId) -> EwePose {
  activities = shed.lambs_beside(id).map(lamb => shed.lambs[lamb].activity)
  if not shed.ewes[id].has_lambed() { return :lying }
  if activities.has(:licked) { return :licking }
  if activities.has(:nudged) { :nudging } else { :standing }
}

fn lamb_pose(lamb: Lamb) -> LambPose {
  match lamb.activity {
    :sucking => :sucking
    :nudged => :nudged
    else => if lamb.is_hungry() { :bleating } else { :standing }
  }
}
