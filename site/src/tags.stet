// The labels that go with each animal in the shed, which show at a glance who needs help.
import icons { Icon }
import ./lamb { EweId, LambId, full_belly }
import ./nose { window_minutes }
import ./reception
import ./shed { Shed }
import ./words

const belly_bar_width = 34.0

pub table Mood | icon: icons.Drawing | meaning: Str {
  licked       | icons.heart         | "Being licked and learned"
  waiting      | icons.hourglass     | "Waiting its turn"
  sucking      | icons.droplet       | "Nursing"
  refused      | icons.x             | "Nudged away"
  hungry       | icons.milk          | "Hungry"
}

pub view EweTag(shed: Shed, id: EweId) {
  ewe = shed.ewes.get(id) else return
  status = words.milk_status(shed, id)
  spare = if ewe.has_lambed() { shed.spare_milk(id) } else { 0 }
  width = F64(ewe.name.size) * 8.6 + F64(status.size) * 6.6 + 26.0
  window = ewe.nose.minutes_left(shed.minute)

  <g class="ewe-tag" class.spare={spare > 0} class.short={spare < 0} transform="translate(6 -98)">
    <rect x={-width / 2.0} y="-12" width={width} height="24" rx="12"/>
    <text y="5"><tspan class="name">{ewe.name}</tspan>" "<tspan dx="3">{status}</tspan></text>
  </g>
  if window > 0 { <WindowTimer minutes={window}/> }
}

// What this ewe would make of the lamb that's being carried.
pub view Verdict(shed: Shed, ewe: EweId, lamb: LambId) {
  live verdict = reception.of(shed, ewe, lamb)

  if shed.ewes[ewe].has_lambed() {
    <g class="verdict is-{@verdict.name}" transform="translate(-54 -26)">
      <rect x="-42" y="-11" width="84" height="22" rx="11"/>
      <text y="4.5">{@verdict.label}</text>
    </g>
  }
}

view WindowTimer(minutes: Int) {
  <g class="window" transform="translate(-70 -62)">
    <circle class="dial" r="18"/>
    <circle
      class="time-left"
      r="15"
      pathLength={window_minutes}
      stroke-dasharray="{minutes} {window_minutes}"
      transform="rotate(-90)"
    />
    <text y="5">"{minutes}"</text>
  </g>
}

pub view LambTag(shed: Shed, id: LambId) {
  lamb = shed.lambs.get(id) else return

  <g class="lamb-tag" class.hungry={lamb.is_hungry()}>
    <text y="15">{lamb.name}</text>
    <rect
      class="track"
      x={-belly_bar_width / 2.0}
      y="19"
      width={belly_bar_width}
      height="4"
      rx="2"
    />
    <rect
      class="belly"
      x={-belly_bar_width / 2.0}
      y="19"
      width={belly_bar_width * F64(lamb.belly) / F64(full_belly)}
      height="4"
      rx="2"
    />
  </g>
  if mood_of(shed, id) is some(mood) { <g transform="translate(-9 -47)"><Bubble mood={mood}/></g> }
}

fn mood_of(shed: Shed, id: LambId) -> Mood? {
  lamb = shed.lambs[id]
  match lamb.activity {
    :nudged => :refused
    :licked => :licked
    :waiting if lamb.place is :beside(ewe) and reception.can_learn(shed, ewe, id) => :waiting
    :sucking => :sucking
    :waiting | :resting | :rooting => if lamb.is_hungry() { :hungry } else { none }
  }
}

pub view Bubble(mood: Mood) {
  <g class="bubble {mood.name}">
    <circle r="10"/>
    <Icon name={mood.icon} x="-7" y="-7" width="14" height="14"/>
  </g>
}
