// The flock at grass, with each lamb beside whoever raised it.
import ./animals { EweFigure, LambFigure }
import ./ewe { Ewe }
import ./flock_book { LambSummer }
import ./lamb { EweId }

// A lamb of this weight is drawn at the size that it was in the shed.
const kilos_at_full_scale = 23.0
const widest_row = 210.0

pub view Hills() {
  <svg class="hills" viewBox="0 0 1200 130" preserveAspectRatio="xMidYMax slice" aria-hidden="true">
    <path d="M 0 70 Q 170 0 380 58 T 760 50 T 1200 34 V 130 H 0 Z" fill="#a9cdb0"/>
    <path d="M 0 84 Q 260 120 520 76 T 1200 88 V 130 H 0 Z" fill="#93c27c"/>
    for x in [96, 150, 700, 1010, 1068] { <Tree x={F64(x)} y={96.0 + F64(x % 7)}/> }
    <path d="M 0 120 Q 300 100 620 114 T 1200 108 V 131 H 0 Z" fill="#a8d272"/>
  </svg>
}

view Tree(x: F64, y: F64) {
  <g transform="translate({x} {y})">
    <path d="M 0 6 V -24" stroke="#6b4c2e" stroke-width="5"/>
    <path d={animals.fleece(23.0, 17.0, 8)} transform="translate(0 -34)" fill="#5c9a55"/>
  </g>
}

pub view Meadow(ewes: List<Ewe>, lambs: List<LambSummer>) {
  live has_bottle_lambs = lambs.any(lamb => lamb.grown.raised_by is none)
  live families = ewes.size + if @has_bottle_lambs { 1 } else { 0 }

  <div class="meadow">
    <ul aria-label="The summer flock" style.--columns={@families.ceil_div(2)}>
      for ewe in 0..ewes.size { <Family ewes={ewes} lambs={lambs} mother={ewe}/> }
      if @has_bottle_lambs { <Family ewes={ewes} lambs={lambs} mother={none}/> }
    </ul>
  </div>
}

// The lambs that have no mother gather at a bucket.
view Family(ewes: List<Ewe>, lambs: List<LambSummer>, mother: EweId?) {
  live ids = List.filled_by(lambs.size, id => id).filter(id => lambs[id].grown.raised_by == mother)
  live spacing = min(72.0, widest_row / F64(max(@ids.size, 1)))

  <li>
    <svg viewBox="-120 -118 240 196">
      if mother is some(id) {
        ewe = ewes[id]
        <text class="mother" y="-96">{ewe.name}</text>
        <EweFigure
          face={ewe.face}
          scent={ewe.scent}
          pose={if id % 3 == 1 { :grazing } else { :standing }}
          fullness={F64(ewe.udder.feeds) / 3.0}
        />
      } else {
        <text class="mother" y="-96">"Bottle lambs"</text>
        <Bucket/>
      }
      for place, id in @ids key id {
        <g transform="translate({(F64(place) - F64(@ids.size - 1) / 2.0) * @spacing} 52)">
          <GrownLamb ewes={ewes} id={id} lamb={lambs[id]}/>
        </g>
      }
    </svg>
  </li>
}

view GrownLamb(ewes: List<Ewe>, id: Int, lamb: LambSummer) {
  live is_thriving = lamb.grown.outcome == :thriving
  live smell = if lamb.grown.raised_by is some(ewe) { ewes[ewe].scent } else { lamb.coat }

  <g
    class="grown"
    transform="scale({F64(lamb.grown.kilos) / kilos_at_full_scale})"
    style.--delay="{id * 7 % 30 * 100}ms"
  >
    <LambFigure
      face={ewes[lamb.grown.birth_mother].face}
      scent={@smell}
      pose={if @is_thriving { :skipping } else { :bleating }}
    />
  </g>
  <text class.poorly={not @is_thriving} y="19">
    {lamb.name}
    if lamb.grown.is_fostered() { <tspan class="heart">" ♥"</tspan> }
  </text>
}

view Bucket() {
  <path d="M -5 0 V -78 h 10 V 0 Z" fill="#8a6740"/>
  <path d="M -24 -62 h 48 l -5 42 h -38 Z" fill="#e9eef0" stroke="#93a3a9" stroke-width="2"/>
  <path
    d="M -20 -27 l -12 5 M 20 -27 l 12 5"
    stroke="#d9573d"
    stroke-width="6"
    stroke-linecap="round"
  />
}
