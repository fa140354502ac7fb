// The sizes of the things that can be picked up. Each measure is in the floor's units, from the
// thing's spot, and whatever draws it, picks it or drops it reads it from here.
import ./floor { Point }

// A rectangle about a spot, by how far it reaches each way.
pub data Extent { left: F64, right: F64, above: F64, below: F64 }

// A lamb hangs from the pointer by its middle, and bedding or a bottle is measured to that or to
// its face. The advice's arrow points a little higher, level with the patch that shows its smell.
pub const lamb_middle = Point { x: 0.0, y: -20.0 }
pub const lamb_face = Point { x: 17.0, y: -31.0 }
pub const lamb_patch = Point { x: -3.0, y: -22.0 }

// A press in here picks the lamb, if it's on nothing that can be seen. It takes in the lamb's tag.
pub const lamb_margin = Extent { left: 26.0, right: 30.0, above: 46.0, below: 26.0 }

// Bedding or a bottle only goes to a lamb whose middle is this close.
pub const arms_reach = 60.0

// A ewe's fleece is drawn around this. She hangs by it, and the arrow points at it.
pub const ewe_middle = Point { x: 0.0, y: -45.0 }

// A sheaf of bedding is drawn at this radius, and half of its outline lies outside that.
pub const sheaf_radius = 21.0

// Bedding that's let go within this is put back. That covers the outline in supplies.css and no
// more, since a lamb can stand just below, and has to be in reach for a rub.
pub const sheaf_place_radius = sheaf_radius + 2.0

// A press within this picks the sheaf. That can be wider, since a lamb that's drawn there wins.
pub const sheaf_margin_radius = sheaf_radius + 7.0

// This is a little more than the bottle that's drawn. A press in it picks the bottle, and one
// that's let go in it is put back.
pub const bottle_margin = Extent { left: 13.0, right: 13.0, above: 32.0, below: 26.0 }
