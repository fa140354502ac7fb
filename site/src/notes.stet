// How a scent is shown: as a color, and by the name of something that it's like.
import math { tau }
import ./scent { Scent, plain }

// These go round the map an eighth of a turn apart, each at the hue of its own color.
pub const names: List<Text> = [
  "dog rose", "bracken", "gorse", "clover", "mint", "rain", "bluebell", "heather",
]

// Scents this close to the middle of the map have no note to speak of.
const faint_reach = 220
const full_color_reach = 600.0
const full_chroma = 0.16
const lightness = 0.74

// Whatever is drawn inside this can use the scent's color as `currentColor`.
pub view Scented(scent: Scent, children: view(), ...g) {
  <g style.color="oklch({lightness} {chroma(scent)} {hue(scent)})" ...>children()</g>
}

// The same color outside a picture. A style has to be written in its attribute, so it's repeated.
pub view Swatch(scent: Scent, ...span) {
  <span style.background-color="oklch({lightness} {chroma(scent)} {hue(scent)})" ...></span>
}

// In degrees, clockwise from the right of the map.
fn hue(scent: Scent) -> Int {
  (F64(scent.y).atan2(F64(scent.x)) / tau * 360.0).round().to_int_clamped(-180, 180).floor_mod(360)
}

fn chroma(scent: Scent) -> F64 {
  (min(F64(scent.x).hypot(F64(scent.y)) / full_color_reach, 1.0) * full_chroma * 1000.0).round()
    / 1000.0
}

pub fn name(scent: Scent) -> Text {
  if scent.is_within(faint_reach, plain) { return "plain wool" }
  names[(hue(scent) + 22) / 45 % names.size]
}

expect name(Scent { x: 600, y: -100 }) == "dog rose"
expect name(Scent { x: 0, y: 600 }) == "gorse"
expect name(Scent { x: 400, y: -400 }) == "heather"
expect name(Scent { x: 100, y: 100 }) == "plain wool"
