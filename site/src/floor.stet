// Where everything stands in the picture of the shed.
import ./lamb { EweId, LambId, Place }
import ./pens { PenId, pen_count }
import ./shed { Shed }

pub const wall_height = 84.0
pub const bay_height = 192.0

const bay_width = 212.0
const ewe_depth = 118.0
const lamb_depth = 160.0
const lamb_spacing = 60.0
const huddle_depths = [128.0, 170.0]

// With any more than this in a row, a finger can't tell one lamb from the next.
const longest_row = 6

pub data Point { x: F64, y: F64 }

pub fn Point.distance(self, other: Point) -> F64 { (@x - other.x).hypot(@y - other.y) }

pub fn Point.plus(self, offset: Point) -> Point { Point { x: @x + offset.x, y: @y + offset.y } }

// A patch of floor with room for a ewe and her lambs.
pub data Bay { left: F64, top: F64, width: F64 }

pub fn Bay.middle(self) -> F64 { @left + @width / 2.0 }

pub fn Bay.has(self, point: Point) -> Bool {
  @left <= point.x < @left + @width and @top <= point.y < @top + bay_height
}

// A tall floor is for a phone. It has three bays to a row, and the lamp is out among the ewes.
pub data Floor { ewes: Int, is_tall: Bool }

fn Floor.columns(self) -> Int {
  if @is_tall { 3 } else { max(@ewes.ceil_div(2), pen_count + 1) }
}

pub fn Floor.width(self) -> F64 { F64(@columns()) * bay_width }

pub fn Floor.height(self) -> F64 {
  rows = if @is_tall { 1 + (@ewes + 1).ceil_div(3) } else { 3 }
  wall_height + F64(rows) * bay_height + 8.0
}

pub fn Floor.has(self, point: Point) -> Bool {
  0.0 <= point.x <= @width() and 0.0 <= point.y <= @height()
}

// Turns pixels into the floor's units. The floor is as large as will fit its box, and is centered.
pub fn Floor.point_under(self, pixel: Point, box_width: F64, box_height: F64) -> Point {
  scale = min(box_width / @width(), box_height / @height())
  Point {
    x: (pixel.x - box_width / 2.0) / scale + @width() / 2.0,
    y: (pixel.y - box_height / 2.0) / scale + @height() / 2.0,
  }
}

fn Floor.bay(self, row: Int, column: Int, columns: Int) -> Bay {
  width = @width() / F64(columns)
  Bay { left: F64(column) * width, top: wall_height + F64(row) * bay_height, width }
}

pub fn Floor.pen(self, pen: PenId) -> Bay {
  @bay(0, pen, if @is_tall { 3 } else { pen_count + 1 })
}

pub fn Floor.lamp(self) -> Bay {
  if @is_tall { @bay(1, 0, 3) } else { @bay(0, pen_count, pen_count + 1) }
}

// A ewe's own place in the open straw.
pub fn Floor.straw(self, ewe: EweId) -> Bay {
  if @is_tall { return @bay(1 + (ewe + 1) / 3, (ewe + 1) % 3, 3) }
  @bay(1 + ewe % 2, ewe / 2, @ewes.ceil_div(2))
}

pub fn Floor.bay_of(self, shed: Shed, place: Place) -> Bay {
  :beside(ewe) = place else return @lamp()
  if shed.pens.pen_of(ewe) is some(pen) { @pen(pen) } else { @straw(ewe) }
}

// A share of the floor's box, at its top or its bottom.
pub data Cover { is_at_top: Bool, share: F64 }

// What a card can cover and leave this bay in sight. The rows are split in just one place, so that
// a card's buttons stay still unless its animal crosses that line.
pub fn Floor.cover_clear_of(self, bay: Bay) -> Cover {
  line = wall_height + ((@height() / 2.0 - wall_height) / bay_height).round() * bay_height
  is_at_top = bay.top >= line
  depth = if is_at_top { line } else { @height() - line }

  // In a box that's taller than the floor, the line is drawn nearer the middle.
  Cover { is_at_top, share: min(depth / @height(), 0.5) }
}

pub fn Bay.center(self) -> Point { Point { x: @middle(), y: @top + bay_height / 2.0 } }

pub fn Floor.bedding_spot(self, pen: PenId) -> Point {
  Point { ..@pen(pen).center(), x: @pen(pen).middle() + 82.0 }
}

// The shelf is above the heads of a huddle's back row, and their bubbles.
pub fn Floor.bottle_spot(self, bottle: Int) -> Point {
  Point { x: @lamp().middle() - 80.0 + F64(bottle) * 27.0, y: @lamp().top + 36.0 }
}

// An animal's spot is the ground between its feet.
pub fn Floor.ewe_spot(self, shed: Shed, ewe: EweId) -> Point {
  bay = @bay_of(shed, :beside(ewe))
  Point { x: bay.middle() - 6.0, y: bay.top + ewe_depth }
}

// Whether there are too many lambs here for one row, as there may be in a flock that's short of
// milk.
pub fn is_huddle(shed: Shed, place: Place) -> Bool {
  shed.is_own_flock and shed.lambs.count(lamb => lamb.place == place) > longest_row
}

// Lambs stand in a row, oldest first, and close up if it's crowded. A huddle has two rows.
pub fn Floor.lamb_spot(self, shed: Shed, id: LambId) -> Point {
  place = shed.lambs[id].place
  bay = @bay_of(shed, place)
  crowd = shed.lambs.count(lamb => lamb.place == place)
  ahead = shed.lambs[..id].count(lamb => lamb.place == place)
  if not is_huddle(shed, place) { return bay.spot_in_row(ahead, crowd, lamb_depth) }
  row = crowd.ceil_div(2)
  bay.spot_in_row(ahead % row, row, huddle_depths[ahead / row])
}

fn Bay.spot_in_row(self, ahead: Int, row: Int, depth: F64) -> Point {
  spacing = min(lamb_spacing, (@width - 16.0) / F64(row))
  Point { x: @middle() + (F64(ahead) - F64(row - 1) / 2.0) * spacing, y: @top + depth }
}
