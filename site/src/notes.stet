// How a scent is shown: as a color, and by the name of something that it's like.
import math { tau }
import ./scent { Scent, plain }

// These go round the map an eighth of a turn apart, each at the hue of its own color.
pub const names: List<Text> = [
  "dog rose", "bracken", "gorse", "clover", "mint", "rain", "bluebell", "heather",
]

// Scents this close to the middle of the map have no note to speak of.
const faint_reach = 220
const full_color_reach = 600.0
const full_chroma = 0.16

// In degrees, clockwise from the right of the map.
pub fn hue(scent: Scent) -> Int {
  (F64(scent.y).atan2(F64(scent.x)) / tau * 360.0).round().to_int_clamped(-180, 180).floor_mod(360)
}

pub fn chroma(scent: Scent) -> F64 {
  (min(F64(scent.x).hypot(F64(scent.y)) / full_color_reach, 1.0) * full_chroma * 1000.0).round()
    / 1000.0
}

pub fn name(scent: Scent) -> Text {
  if scent.is_within(faint_reach, plain) { return "plain wool" }
  names[(hue(scent) + 22) / 45 % names.size]
}

expect name(Scent { x: 600, y: -100 }) == "dog rose"
expect name(Scent { x: 0, y: 600 }) == "gorse"
expect name(Scent { x: 400, y: -400 }) == "heather"
expect name(Scent { x: 100, y: 100 }) == "plain wool"
