// What the player is holding or has picked to look at, and the shape of the floor that it's held
// over.
import browser
import json
import widgets/toasts
import ./floor { Floor, Point }
import ./game
import ./pieces { Piece }
import ./words

// A press that moves less than this, in the floor's units, is a click.
const drag_threshold = 8.0

// Bedding or a bottle that's let go within this many pixels of where it was pressed is put back.
const widest_slip = 10.0

// `from` and `slip` are in pixels, and `at` is on the floor.
data Grip { piece: Piece, pointer: Int, from: Point, slip: F64 = 0.0, at: Point? = none }

var grip: Grip? = none
var pressed: Piece? = none
var was_dragged = false
var is_tall = is_window_tall()

pub var picked: Piece? = none
pub live floor = Floor { ewes: game.shed.ewes.size, is_tall: @is_tall }

// These are none until a press has turned into a drag.
pub live point = @grip?.at
pub live piece = if @point is none { none } else { @grip?.piece }

live is_put_back = @grip is some(held)
  and held.piece is :bedding(_) | :bottle
  and held.at is some(at)
  and (held.slip <= widest_slip or pieces.is_over_its_place(game.shed, @floor, held.piece, at))

// What letting go would do.
pub live chore = if not @is_put_back and (@piece, @point) is (some(piece), some(point)) {
  pieces.drop(game.shed, @floor, piece, point)
} else {
  none
}

// This is what the style sheets call portrait.
fn is_window_tall() -> Bool {
  (width, height) = Window.size()
  width <= height
}

task follow_window {
  loop {
    await Window.wait_for(["resize", "blur"])
    @is_tall = is_window_tall()
    cancel()
  }
}

// The `data-piece` of whatever picks this piece when it's pressed.
pub fn mark(marked: Piece) -> Text { json.encode(marked) }

fn piece_of(element: browser.Element?) -> Piece? {
  json.try_decode<Piece>(try element?.closest("[data-piece]")?.get_attribute("data-piece"))
}

fn target_of(event: PointerEvent) -> Piece? {
  piece_of(browser.event_of(event.handle)?.target?.as<browser.Element>())
}

// A browser may give a finger's press to any animal that the finger overlaps. So its target only
// counts if there's nothing at the very middle. Another finger can't take over a drag that's under
// way.
pub fn grab(event: PointerEvent) {
  if event.button != 0 or (@piece is not none and @grip?.pointer != event.id) { return }
  at_middle = piece_of(document.element_from_point(event.client_x, event.client_y))
  @pressed = at_middle else target_of(event)
  @was_dragged = false
  grabbed = @pressed else return
  @grip = Grip { piece: grabbed, pointer: event.id, from: Point { x: event.x, y: event.y } }
}

pub fn move(event: PointerEvent) {
  held = @grip else return
  if held.pointer != event.id { return }
  pixel = Point { x: event.x, y: event.y }
  here = @floor.point_under(pixel, event.width, event.height)
  from = @floor.point_under(held.from, event.width, event.height)
  is_drag = held.at is not none or from.distance(here) >= drag_threshold
  @was_dragged = is_drag
  @grip = Grip { ..held, slip: held.from.distance(pixel), at: if is_drag { here } else { none } }
}

pub fn release(event: PointerEvent) {
  if @grip?.pointer != event.id { return }
  if not @is_put_back and @piece is some(piece) {
    if @chore is some(chore) { game.attempt(chore) } else { toasts.show(words.missed(piece)) }
  }

  cancel()
}

pub fn lose_pointer(event: PointerEvent) {
  if @grip?.pointer == event.id { cancel() }
}

fn cancel() { @grip = none }

// The browser sends a click at the end of a drag too, which shouldn't open a card. A screen reader
// may send one with no press.
pub fn click(event: PointerEvent) {
  clicked = @pressed else target_of(event)
  if not @was_dragged and clicked is some(:lamb(_) | :ewe(_)) {
    @picked = if @picked == clicked { none } else { clicked }
    if @picked is not none { show_name() }
  }

  @pressed = none
  @was_dragged = false
}

// Picking by the keyboard takes the focus to the card, and putting that away brings it back.
pub fn pick_by_key(chosen: Piece) {
  @picked = chosen
  Window.focus("card")
  show_name()
}

// An upright screen's card opens at its top. In a low window, the map above it can fill the panel.
fn show_name() {
  if @is_tall { Window.scroll("panel", 0, 0) } else { Window.scroll_into_view("card-name") }
}

pub fn put_away() {
  match @picked {
    some(:lamb(id)) => Window.focus("lamb-{id}")
    some(:ewe(id)) => Window.focus("ewe-{id}")
    else => {}
  }

  @picked = none
}

pub fn empty() {
  @grip = none
  @picked = none
}

pub fn escape() {
  if @grip is none { put_away() } else { cancel() }
}
