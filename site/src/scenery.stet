// The parts of the shed that stay put. They're drawn well past the floor's edges, so that they fill
// a window of any shape.
import random
import ./floor { Bay, Floor, Point, bay_height, wall_height }
import ./pens { pen_count }

const overhang = 2000.0
const pale_straw = scatter(1)
const dark_straw = scatter(2)

fn scatter(seed: Int) -> Text {
  var dice = random.new(seed), path = ""
  for _ in 0..70 {
    path.add(
      "M {16 + dice.below(228)} {6 + dice.below(188)} l {dice.between(-16, 16)} {dice.between(-6, 6)} "
    )
  }

  path
}

// `daylight` goes from 0 in the dead of night to 1 at dawn.
pub view Scenery(floor: Floor, daylight: F64) {
  live whole_width = floor.width() + 2.0 * overhang

  <defs>
    <pattern id="straw" width="260" height="200" patternUnits="userSpaceOnUse">
      <path class="pale-straw" d={pale_straw}/>
      <path class="dark-straw" d={dark_straw}/>
    </pattern>
    <pattern id="planks" width="92" height="40" patternUnits="userSpaceOnUse">
      <rect width="92" height="40" fill="#3d2b20"/>
      <rect width="46" height="40" fill="#443024"/>
      <path d="M 0 0 v 40 M 46 0 v 40" stroke="#2a1c14" stroke-width="3"/>
    </pattern>
    <radialGradient id="lantern-light">
      <stop offset="0" stop-color="#ffd98a" stop-opacity="0.5"/>
      <stop offset="1" stop-color="#ffd98a" stop-opacity="0"/>
    </radialGradient>
    <radialGradient id="lamp-light">
      <stop offset="0" stop-color="#ff6a3a" stop-opacity="0.75"/>
      <stop offset="1" stop-color="#ff6a3a" stop-opacity="0"/>
    </radialGradient>
  </defs>
  <rect x={-overhang} width={@whole_width} height={overhang} fill="#6e5430"/>
  <rect x={-overhang} width={@whole_width} height={overhang} fill="url(#straw)"/>
  <ellipse
    cx={floor.width() / 2.0}
    cy={floor.height() * 0.55}
    rx={floor.width() * 0.7}
    ry={floor.height() * 0.65}
    fill="url(#lantern-light)"
  />
  <rect
    x={-overhang}
    y={wall_height + 30.0 - overhang}
    width={@whole_width}
    height={overhang}
    fill="url(#planks)"
  />
  for pen in 0..pen_count {
    <Casement x={floor.pen(pen).middle()} daylight={daylight} has_moon={pen == 1}/>
    <Hurdles bay={floor.pen(pen)} label="Pen {pen + 1}"/>
    if pen > 0 { <Lantern x={floor.pen(pen).left}/> }
  }
  <HeatLamp bay={floor.lamp()}/>
  <Shelf first_bottle={floor.bottle_spot(0)}/>
}

view Shelf(first_bottle: Point) {
  <path class="rails" d="M {first_bottle.x - 15.0} {first_bottle.y + 26.0} h 111"/>
}

view Casement(x: F64, daylight: F64, has_moon: Bool) {
  <g transform="translate({x - 48.0} 12)">
    <rect width="96" height="56" fill="#18224a"/>
    <path class="stars" d="M 12 12 h 0 M 33 24 h 0 M 60 9 h 0 M 84 20 h 0 M 20 33 h 0"/>
    if has_moon { <circle cx="72" cy="21" r="10" fill="#f6f0d4"/> }
    <rect width="96" height="56" fill="#ffbe8f" opacity={daylight}/>
    <path d="M 0 56 V 44 Q 26 32 50 44 T 96 40 V 56" fill="#1b2a2c"/>
    <path class="frame" d="M 0 0 h 96 v 56 h -96 z M 48 0 v 56"/>
  </g>
}

view Lantern(x: F64) {
  <g transform="translate({x} 44)">
    <circle r="95" fill="url(#lantern-light)"/>
    <path class="iron" d="M 0 -400 V -16 M -9 -12 h 18 l -9 -7 z M -9 13 h 18"/>
    <rect x="-7" y="-11" width="14" height="23" rx="4" fill="#ffe9ae"/>
  </g>
}

view Hurdles(bay: Bay, label: Str) {
  live (width, depth) = (bay.width - 14.0, bay_height - 6.0)

  <g role="img" aria-label={label} transform="translate({bay.left + 7.0} {bay.top})">
    <rect y="30" width={@width} height={@depth - 30.0} fill="#d9ae55" opacity="0.3"/>
    <path class="rails" d="M 0 12 h {@width} M 0 26 h {@width} M 0 12 V {@depth} H {@width} V 12"/>
    <path
      class="posts"
      d="M 0 2 v 34 M {@width} 2 v 34 M 0 {@depth - 22.0} v 26 M {@width} {@depth - 22.0} v 26"
    />
  </g>
}

view HeatLamp(bay: Bay) {
  <g role="img" aria-label="Heat lamp" transform="translate({bay.middle()} {bay.top})">
    <rect class="crate" x="-96" y="112" width="192" height="74" rx="8"/>
    <ellipse cy="128" rx="110" ry="78" fill="url(#lamp-light)"/>
    <path class="iron" d="M 88 114 V 44 Q 88 34 78 34 H 54 v 18"/>
    <circle cx="54" cy="76" r="9" fill="#ffb08a"/>
    <path d="M 30 76 Q 32 52 54 52 T 78 76 Z" fill="#a8402c"/>
  </g>
}
