// What the player is holding or has picked to look at, and the shape of the floor that it's held
// over.
import browser
import json
import widgets/toasts
import ./floor { Floor, Point }
import ./game
import ./pieces { Piece }
import ./words

// A press that moves less than this, in the floor's units, is a click.
const drag_threshold = 8.0

// A pointer that's down on a piece. `from` is in pixels, and `at` is on the floor.
data Grip { piece: Piece, pointer: Int, from: Point, pixels_moved: F64 = 0.0, at: Point? = none }

// What the click at the end of a press is for. The browser may aim it at another animal than the
// one that was pressed, and sends one after a drag too. A screen reader may send one with no press.
type Click = for_pressed(Piece) | for_its_target | after_drag

// The browser only sends that click once the pointer has lifted, so it has to outlast the grip.
var grip: Grip? = none
var next_click = Click.for_its_target

var is_tall = is_window_tall()

pub var picked: Piece? = none
pub live floor = Floor { ewes: game.shed.ewes.size, is_tall: @is_tall }

// These are none until a press has turned into a drag.
pub live point = @grip?.at
pub live piece = if @point is none { none } else { @grip?.piece }

// What letting go would do.
pub live drop = if @grip is some(held) and held.at is some(at) {
  some(pieces.drop(game.shed, @floor, held.piece, at, held.pixels_moved))
} else {
  none
}

// This is what the style sheets call portrait.
fn is_window_tall() -> Bool {
  (width, height) = Window.size()
  width <= height
}

task follow_window {
  loop {
    await Window.wait_for(["resize", "blur"])
    @is_tall = is_window_tall()
    cancel()
  }
}

// The `data-piece` of whatever picks this piece when it's pressed.
pub fn mark(marked: Piece) -> Text { json.encode(marked) }

fn piece_of(element: browser.Element?) -> Piece? {
  json.try_decode<Piece>(try element?.closest("[data-piece]")?.get_attribute("data-piece"))
}

fn target_of(event: PointerEvent) -> Piece? {
  piece_of(browser.event_of(event.handle)?.target?.as<browser.Element>())
}

// A browser may give a finger's press to any animal that the finger overlaps. So its target only
// counts if there's nothing at the very middle. Another finger can't take over a drag that's under
// way.
pub fn grab(event: PointerEvent) {
  if event.button != 0 or (@piece is not none and @grip?.pointer != event.id) { return }
  at_middle = piece_of(document.element_from_point(event.client_x, event.client_y))
  @next_click = :for_its_target
  grabbed = (at_middle else target_of(event)) else return
  @next_click = :for_pressed(grabbed)
  @grip = Grip { piece: grabbed, pointer: event.id, from: Point { x: event.x, y: event.y } }
}

pub fn move(event: PointerEvent) {
  held = @grip else return
  if held.pointer != event.id { return }
  pixel = Point { x: event.x, y: event.y }
  here = @floor.point_under(pixel, event.width, event.height)
  from = @floor.point_under(held.from, event.width, event.height)
  is_drag = held.at is not none or from.distance(here) >= drag_threshold
  if is_drag { @next_click = :after_drag }
  @grip = Grip {
    ..held,
    pixels_moved: held.from.distance(pixel),
    at: if is_drag { here } else { none },
  }
}

pub fn release(event: PointerEvent) {
  held = @grip else return
  if held.pointer != event.id { return }
  match @drop {
    some(:chore(chore)) => game.attempt(chore)
    some(:missed) => toasts.show(words.missed(held.piece))
    some(:put_back) | none => {}
  }

  cancel()
}

pub fn lose_pointer(event: PointerEvent) {
  if @grip?.pointer == event.id { cancel() }
}

fn cancel() { @grip = none }

pub fn click(event: PointerEvent) {
  clicked: Piece? = match @next_click {
    :for_pressed(pressed) => pressed
    :for_its_target => target_of(event)
    :after_drag => none
  }

  if clicked is some(:lamb(_) | :ewe(_)) {
    @picked = if @picked == clicked { none } else { clicked }
    if @picked is not none { show_name() }
  }

  @next_click = :for_its_target
}

// Picking by the keyboard takes the focus to the card, and putting that away brings it back.
pub fn pick_by_key(chosen: Piece) {
  @picked = chosen
  Window.focus("card")
  show_name()
}

// An upright screen's card opens at its top. In a low window, the map above it can fill the panel.
fn show_name() {
  if @is_tall { Window.scroll("panel", 0, 0) } else { Window.scroll_into_view("card-name") }
}

pub fn put_away() {
  match @picked {
    some(:lamb(id)) => Window.focus("lamb-{id}")
    some(:ewe(id)) => Window.focus("ewe-{id}")
    else => {}
  }

  @picked = none
}

pub fn empty() {
  @grip = none
  @picked = none
}

pub fn escape() {
  if @grip is none { put_away() } else { cancel() }
}
