import random
import test_tabs { BoundingBox, BrowserTab, becomes_true, css, wait }
import ./course { Course }
import ./examples { Example }
import ./helpers { hole, read_wall }
import ./page_helpers { open_wall, saved_wall }
import ./pegboard { hole_at }

with test_tabs

const board = ".board"

// Where a hole is in the picture, which is in centimeters.
fn in_picture(name: Str) -> (F64, F64) { (F64(hole(name).column) * 5.0, F64(hole(name).row) * 5.0) }

fn point(tab: BrowserTab, name: Str) {
  (x, y) = in_picture(name)
  tab.point_at(css(board), x + 0.7, y - 0.7)
}

fn pull(tab: BrowserTab, path: [Str]) {
  point(tab, path[0])
  tab.pointer_down()
  for name in path[1..] { point(tab, name) }
}

test "a dragged bracket snaps to a hole, the times follow it, and one Undo puts it back" {
  tab = open_wall("felt.solid-0-A1-K30")
  pull(tab, ["K30", "P20", "U16"])
  expect tab.texts(css(".time")) == ["0.68 s"] and saved_wall(tab) == "felt.solid-0-A1-K30"
  tab.pointer_up()
  point(tab, "C40")
  expect saved_wall(tab) == "felt.solid-0-A1-U16" and tab.is_visible("Red bracket 2 at U16")
  tab.press("ctrl+z")
  expect saved_wall(tab) == "felt.solid-0-A1-K30" and tab.is_disabled("Undo")
}

test "pulling the track makes one new bracket, and clicking it makes none" {
  tab = open_wall("felt.solid-0-A1-K31")
  pull(tab, ["F16"])
  tab.pointer_up()
  expect tab.is_disabled("Undo") and tab.count(css(".span.picked")) == 1
  pull(tab, ["F16", "J15", "M14"])
  tab.pointer_up()
  tab.press("down")
  expect saved_wall(tab) == "felt.solid-0-A1-N14-K31"
}

test "a bracket can't be dropped in a hole that's taken, or off the board" {
  tab = open_wall("felt.solid-0-A1-K30.solid-0-C1-P30")
  pull(tab, ["K30", "N30", "P30"])
  tab.pointer_up()
  expect saved_wall(tab) == "felt.solid-0-A1-N30.solid-0-C1-P30"
  pull(tab, ["N30"])
  tab.point_at(css(board), 270.0, -12.0)
  tab.pointer_up()
  expect saved_wall(tab) == "felt.solid-0-A1-A48.solid-0-C1-P30"
}

test "a track with 40 brackets is refused another, whether it's pulled or Bracket is pressed" {
  wall = "felt.solid-0-{List.filled_by(39, index => "M{index + 1}").join("-")}-M48"
  refusal = "A track can have up to 40 brackets."
  tab = open_wall(wall)
  pull(tab, ["M44", "P44"])
  tab.pointer_up()
  expect tab.is_visible(refusal)
  expect becomes_true(60s, () => not tab.is_visible(refusal))
  tab.click("Bracket")
  expect tab.is_visible(refusal)
  expect tab.count(css(".bracket")) == 40 and saved_wall(tab) == wall and tab.is_disabled("Undo")
}

test "Escape, Undo and another tab's change each end a drag for good" {
  set_time_limit(120s)

  tab = open_wall("felt.solid-0-A1-K31")
  pull(tab, [each("K31", "F16"), "P20"])
  match each(1, 2, 3) {
    1 => tab.press("escape")
    2 => tab.press("ctrl+z")
    else => tab.store(:local, "marble-track", "\"felt.solid-0-A1-K31\" ")
  }

  point(tab, "R20")
  tab.pointer_up()
  expect tab.count(css(".bracket")) == 2 and tab.is_visible("Red bracket 2 at K31")
  expect tab.is_disabled("Undo")
}

test "a finger drags a bracket, a second finger is ignored, and a canceled touch changes nothing" {
  tab = open_wall("felt.solid-0-A1-K30")
  (start, first, second) = (in_picture("A1"), in_picture("K30"), in_picture("P20"))
  tab.finger_down(css(board), first.0, first.1)
  tab.finger_move(css(board), second.0, second.1)
  tab.finger_down(css(board), start.0, start.1, finger: 2)
  tab.finger_up(finger: 2)
  expect tab.is_visible("Red bracket 2 at P20") and tab.is_disabled("Undo")
  tab.cancel_touch()
  expect tab.is_visible("Red bracket 2 at K30")
  tab.finger_down(css(board), first.0, first.1)
  tab.finger_move(css(board), first.0, second.1)
  tab.finger_up()
  expect saved_wall(tab) == "felt.solid-0-A1-P30"
}

test "a bracket follows the pointer when the wall is zoomed in" {
  tab = open_wall("felt.solid-0-A1-M24")
  tab.click("Zoom in")
  wait(1s)
  pull(tab, ["M24", "P28"])
  tab.pointer_up()
  expect saved_wall(tab) == "felt.solid-0-A1-P28"
}

test "the arrow keys step over a taken hole, and stop at the edge" {
  tab = open_wall("felt.solid-0-A1-K46.solid-0-C1-K47")
  tab.press_in("Red bracket 2 at K46", "right")
  tab.press("right")
  tab.press("up")
  expect saved_wall(tab) == "felt.solid-0-A1-J48.solid-0-C1-K47"
}

test "changing the wall during a race puts the balls back at the start" {
  tab = open_wall("felt.solid-0-A1-K46")
  tab.press("p")
  wait(1s)
  expect tab.is_visible("Pause")
  tab.press_in("Red bracket 1 at A1", "down")
  expect tab.is_visible("Let go")
    and tab.attribute(css(".ball"), "transform") == "translate(5.00 10.00)"
}

test "Undo during a drag takes back only the drag" {
  tab = open_wall("felt.solid-0-A1-K31")
  tab.click("Hollow")
  pull(tab, ["K31", "P20"])
  tab.press("ctrl+z")
  tab.pointer_up()
  expect saved_wall(tab) == "felt.hollow-0-A1-K31"
}

// Where a point of the wall is in the window.
fn in_window(picture: BoundingBox, point: Vector) -> Vector {
  from_corner = drawing.plotted(point) + Vector { x: drawing.margin, y: drawing.margin }
  Vector { x: picture.x, y: picture.y } + from_corner * (picture.width / drawing.width)
}

// Takes a step, and checks that the wall is just where it was in the window.
fn expect_still(tab: BrowserTab, step: fn()) {
  before = tab.bounding_box(css(board))
  step()
  wait(200ms)
  expect tab.bounding_box(css(board)) == before
}

type Pointer = mouse | finger

// This aims at the whole page, since a step that aims at the wall scrolls it into view.
fn drag_still(tab: BrowserTab, pointer: Pointer, from: Vector, to: Vector) {
  (page, picture) = (css("html"), tab.bounding_box(css(board)))
  scrolled = Vector { y: -tab.bounding_box(page).y }
  (start, end) = (in_window(picture, from) + scrolled, in_window(picture, to) + scrolled)
  match pointer {
    :mouse => {
      expect_still(tab, () => tab.point_at(page, start.x, start.y))
      expect_still(tab, () => tab.pointer_down())
      expect_still(tab, () => tab.point_at(page, end.x, end.y))
      expect_still(tab, () => tab.pointer_up())
    }
    :finger => {
      expect_still(tab, () => tab.finger_down(page, start.x, start.y))
      expect_still(tab, () => tab.finger_move(page, end.x, end.y))
      expect_still(tab, () => tab.finger_up())
    }
  }
}

fn open_scrolled_ramp(width: Int) -> BrowserTab {
  tab = open_wall(Example.ramp.text)
  tab.resize(width, 800)
  tab.scroll_by(css("h1"), 0.0, 200.0)
  wait(1s)
  expect tab.bounding_box(css("html")).y == -200.0
  tab
}

test "pulling the track doesn't scroll the page, and the arrow keys then move the new bracket" {
  tab = open_scrolled_ramp(1280)
  drag_still(tab, :mouse, hole("M24").position(), hole("O24").position())
  expect saved_wall(tab) == "plastic.solid-0-D4-O24-V45" and tab.texts(css(".time")) == ["1.16 s"]
  expect_still(tab, () => tab.press("down"))
  expect saved_wall(tab) == "plastic.solid-0-D4-P24-V45"
}

test "a finger's pull doesn't scroll the page" {
  tab = open_scrolled_ramp(390)
  drag_still(tab, :finger, hole("P31").position(), hole("T31").position())
  expect saved_wall(tab) == "plastic.solid-0-D4-T31-V45"
}

test "a click or a pull on a zoomed wall moves nothing, though the stretch begins out of sight" {
  tab = open_wall("plastic.both-0-A2-Z12-M26-Z46")
  tab.resize(1280, 800)
  tab.click("Zoom in")
  tab.click("Zoom in")
  wait(1s)
  on_track = hole("O23").position()
  drag_still(tab, :mouse, on_track, on_track)
  expect tab.is_visible("Bracket 2 at Z12") and tab.count(css(".span.picked")) == 1
  drag_still(tab, :mouse, on_track, hole("M22").position())
  expect saved_wall(tab) == "plastic.both-0-A2-Z12-M22-M26-Z46"
}

// A row is 17.2 pixels high, so this brings R24 under the pointer.
test "a bracket stays under the pointer when the wheel scrolls the page during a drag" {
  tab = open_wall("felt.solid-0-A1-K10")
  tab.resize(1280, 800)
  pull(tab, ["K10", "M24"])
  tab.scroll_by(css(board), 0.0, 86.0)
  wait(1s)
  tab.pointer_up()
  expect saved_wall(tab) == "felt.solid-0-A1-R24"
}

// One of these points on the wall that's inside both the window and the wall's frame.
fn one_in_sight(tab: BrowserTab, points: [Vector], height: Int, edit rng: random.Rng) -> Vector? {
  (picture, frame) = (tab.bounding_box(css(board)), tab.bounding_box(css(".zoomable-frame")))
  in_sight = points.filter(point => {
    at = in_window(picture, point)
    frame.x + 3.0 < at.x < frame.x + frame.width - 3.0
      and max(frame.y, 0.0) + 3.0 < at.y < min(frame.y + frame.height, F64(height)) - 3.0
  })

  if in_sight.is_empty() { none } else { in_sight[rng.below(in_sight.size)] }
}

// Drags some bracket or stretch that's in sight to some free hole that is.
fn expect_true_drag(tab: BrowserTab, pointer: Pointer, height: Int, edit rng: random.Rng) {
  track = read_wall(saved_wall(tab)).tracks[0]
  handles = track.brackets.map(bracket => bracket.hole.position())
  path = Course(track.brackets).edges.map(edge => edge.to.position)
  from = one_in_sight(tab, if rng.below(3) == 0 { handles } else { path }, height, edit rng)
    else one_in_sight(tab, path, height, edit rng)
    else panic("no track is in sight")
  free = List
    .filled_by(48 * 26, index => hole_at(index % 48 + 1, index / 48 + 1) else panic("it's no hole"))
    .filter(other => not track.uses(other) and other.position().distance_to(from) > 0.07)
  to = one_in_sight(tab, free.map(other => other.position()), height, edit rng)
    else panic("no hole is in sight")

  drag_still(tab, pointer, from, to)
  (name, picked) = (nearest_hole(to).name(), css(".bracket[aria-pressed=true]"))
  expect saved_wall(tab).split('-').list().has(name)
  expect tab.name_of(picked).ends_with(" at {name}") and tab.is_focused(picked)
}

// The tallest window still shows the wall when the page is scrolled to its very end.
test "however the page is scrolled or zoomed, a drag moves only its bracket, to the pointer's hole" {
  set_time_limit(120s)

  (width, height, scroll) = each((390, 800, 170), (1280, 800, 250), (1280, 1750, 1000))
  zooms = each(0..=2)
  var rng = random.new(u64(width + height + zooms))
  tab = open_wall("plastic.both-0-A2-Z12-M26-Z46")
  tab.resize(width, height)
  for key in List.filled(zooms, "+") + [["left", "right", "down"][rng.below(3)]] {
    tab.press_in("The wall", key)
  }

  tab.scroll_by(css("h1"), 0.0, F64(scroll))
  wait(1s)
  expect tab.bounding_box(css("html")).y < -100.0
  for pointer in Pointer.all[..] + Pointer.all { expect_true_drag(tab, pointer, height, edit rng) }
}
