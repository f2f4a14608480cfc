// Dragging a bracket, or pulling a new one out of the track.
import browser
import widgets/toasts
import ./drawing
import ./layout { Layout }
import ./pegboard { Hole, nearest_hole }
import ./selection
import ./vector { Vector }
import ./workshop

// A press that moves less than this many pixels is only a click.
const click_slop = 5.0

pub type Part = bracket | span

data Hold {
  pointer: Int,
  part: Part,
  lane: Int,
  index: Int,
  before: Layout,
  pressed_at: Vector,
  has_moved: Bool = false,
}

var hold: Hold? = none

// A drag can shorten a story or the bracket list, and a page that's scrolled to its end would then
// slide down. So it's kept this many pixels long, which is as far as the window reached at the
// press.
pub var least_page_height = 0.0

// Escape, Undo and any other change discard the draft, and that ends the drag.
pub live is_dragging = @hold is not none and workshop.is_drafting

fn on_screen(event: PointerEvent) -> Vector { Vector { x: event.client_x, y: event.client_y } }

pub fn grab(event: PointerEvent, part: Part, lane: Int, index: Int) {
  // The frame round the board would take the press for the start of a pan.
  event.stop_propagation()
  event.prevent_default()
  if event.button != 0 or @is_dragging { return }
  @least_page_height = window.scroll_y + F64(window.inner_height)
  before = copy workshop.layout
  @hold = Hold { pointer: event.id, part, lane, index, before, pressed_at: on_screen(event) }
  workshop.show_draft(before)
  selection.focus_in_place(lane, index)
}

// The event has to be the whole picture's, since its size gives the scale.
pub fn follow(event: PointerEvent) {
  var held = held_by(event) else return
  if not held.has_moved and held.pressed_at.distance_to(on_screen(event)) < click_slop { return }
  held.has_moved = true
  @hold = held
  hole = nearest_hole(drawing.point_at(event.x / event.width, event.y / event.height))
  moved = moved_to(held, hole) catch refusal {
    // Over a hole that's taken, the bracket waits at the last free one.
    if refusal == :hole_taken { return }
    toasts.show(refusal.message, kind: :warning)
    return cancel(event)
  }

  if moved != workshop.layout { workshop.show_draft(moved) }
  if held.part == :span { selection.pick(held.lane, held.index + 1) }
}

fn moved_to(held: Hold, hole: Hole) -> Layout {
  var layout = held.before
  match held.part {
    :bracket => layout.move_bracket(held.lane, held.index, hole)
    :span => layout.add_bracket(held.lane, held.index, hole)
  }

  layout
}

pub fn drop(event: PointerEvent) {
  if held_by(event) is none { return }
  @hold = none
  workshop.keep_draft()
  if selection.bracket is some(index) { selection.focus_in_place(selection.lane, index) }
}

pub fn cancel(event: PointerEvent) {
  if held_by(event) is not none { workshop.discard_draft() }
}

fn held_by(event: PointerEvent) -> Hold? {
  if @is_dragging and @hold?.pointer == event.id { @hold } else { none }
}

task forget_hold {
  restart on workshop.is_drafting

  if not workshop.is_drafting { @hold = none }
}

// A button that's let go in another window is never reported.
task cancel_on_blur {
  run while @is_dragging

  await Window.wait_for(["blur"])
  workshop.discard_draft()
}
