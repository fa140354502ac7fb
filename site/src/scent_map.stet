// The map of scents. Each circle is what a ewe will accept, and each dot is a lamb. It's drawn in
// the scents' own units, so what's inside a circle here is exactly what she accepts.
import math { tau }
import ./ewe { Ewe }
import ./lamb { Lamb }
import ./notes { Scented }
import ./pieces { Piece }
import ./scent
import ./shed { Shed }

const rim = 1010

pub view ScentMap(shed: Shed, focus: Piece?) {
  <figure>
    <svg
      id="map"
      viewBox="-1160 -1160 2320 2320"
      role="img"
      aria-label="A map of the scents in the shed"
    >
      <circle class="ground" r={rim}/>
      for i, name in notes.names key i {
        <Note name={name} turn={F64(i) / F64(notes.names.size)}/>
      }
      for id, ewe in shed.ewes key id { <Range ewe={ewe} is_focus={focus == :ewe(id)}/> }
      for id, lamb in shed.lambs key id { <Dot lamb={lamb}/> }
      if focus is some(:lamb(id)) and shed.lambs.get(id) is some(lamb) {
        <Spotlight lamb={lamb} key={id}/>
      }
    </svg>
    <figcaption>"Dots are lambs. A ewe accepts any in her circles."</figcaption>
  </figure>
}

view Note(name: Str, turn: F64) {
  live color = scent.plain.step(F64(scent.strongest), turn)
  live is_low = (turn * tau).sin() > 0.1

  // The words on the lower half are turned over, so that none is upside down.
  <Scented scent={@color} transform="rotate({turn * 360.0 + if @is_low { -90.0 } else { 90.0 }})">
    <path
      class="rim"
      d="M -370 -940 A {rim} {rim} 0 0 1 370 -940"
      transform="rotate({if @is_low { 180 } else { 0 }})"
    />
    <text class="note" y={if @is_low { rim + 115 } else { -rim - 55 }}>
      {name}
    </text>
  </Scented>
}

view Range(ewe: Ewe, is_focus: Bool) {
  <Scented scent={ewe.scent}>
    <g class="range" class.focus={is_focus} class.due={not ewe.has_lambed()} data-name={ewe.name}>
      for i, memory in ewe.nose.memories key i {
        <circle cx={memory.scent.x} cy={memory.scent.y} r={ewe.nose.temper.tolerance}/>
      }
      <text x={ewe.scent.x} y={ewe.scent.y + if ewe.scent.y > 0 { 190 } else { -130 }}>
        {ewe.name}
      </text>
    </g>
  </Scented>
}

view Dot(lamb: Lamb) {
  <Scented scent={lamb.scent()}>
    <circle class="dot" data-name={lamb.name} cx={lamb.scent().x} cy={lamb.scent().y} r="30"/>
  </Scented>
}

// With bedding on it, a line leads back to where the lamb's own smell has got to.
view Spotlight(lamb: Lamb) {
  live (now, own) = (lamb.scent(), lamb.coat)

  <g class="spotlight">
    if @now != @own {
      <line x1={@own.x} y1={@own.y} x2={@now.x} y2={@now.y}/>
      <circle class="own" cx={@own.x} cy={@own.y} r="34"/>
      <text class="small" x={@own.x} y={@own.y - 65}>"own smell"</text>
    }
    <circle class="now" cx={@now.x} cy={@now.y} r="52"/>
    <text x={@now.x} y={@now.y + if @now.y > 0 { -85 } else { 150 }}>
      {lamb.name}
    </text>
  </g>
}
