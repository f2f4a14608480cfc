import ./helpers { hole, read_wall }
import ./notation

// Four brackets in a row, with a gap between the middle two.
fn jump() -> Layout {
  var layout = Layout(hole("A1"), hole("B2"))
  layout.add_bracket(0, 1, hole("C3"))
  layout.add_bracket(0, 2, hole("D4"))
  layout.set_span(0, 1, :gap)
  layout
}

fn spans(layout: Layout) -> List<Span> { layout.tracks[0].brackets.map(bracket => bracket.onward) }

test "a hole that any track uses is refused" {
  var layout = jump()
  layout.add_track(hole("A2"), hole("Z9"))
  expect layout.move_bracket(0, 0, hole("Z9")) fails Refusal.hole_taken
  expect layout.add_bracket(1, 0, hole("C3")) fails Refusal.hole_taken
  expect layout.add_track(hole("M5"), hole("A1")) fails Refusal.hole_taken
  layout.move_bracket(1, 1, hole("Z8"))
  layout.move_bracket(0, 0, hole("Z9"))
}

test "no piece is left hanging from one bracket" {
  var layout = jump()
  expect layout.remove_bracket(0, each(0..4)) fails Refusal.loose_piece
  expect layout.set_span(0, each(0, 2, 3), :gap) fails Refusal.loose_piece
}

test "a gap stays a gap when a bracket is added in it or taken from its edge" {
  var layout = jump()
  layout.add_bracket(0, 1, hole("B3"))
  expect spans(layout) == [:open, :open, :gap, :open, :open]
  layout.remove_bracket(0, 2)
  expect layout == jump()
}

test "the forty-first bracket and the fourth track are refused" {
  var layout = Layout(hole("A1"), hole("A2"))
  for column in 3..=40 { layout.add_bracket(0, column - 2, hole("A{column}")) }
  expect layout.add_bracket(0, 5, hole("B1")) fails Refusal.too_many_brackets
  expect layout.remove_track(0) fails Refusal.last_track
  layout.add_track(hole("C1"), hole("C2"))
  layout.add_track(hole("D1"), hole("D2"))
  expect layout.add_track(hole("E1"), hole("E2")) fails Refusal.too_many_tracks
}

// The track that copying adds to a wall, in its notation.
fn copy_of(tracks: Str, lane: Int = 0) -> Text {
  before = "felt_U2_X47_355_.{tracks}"
  var layout = read_wall(before)
  layout.copy_track(lane)
  notation.write(layout).strip_prefix("{before}.") else panic("the rest of the wall has changed")
}

test "a copy goes two rows lower, two higher, one lower or one higher, to stay on the board" {
  expect copy_of("both-7-C4t-F9g-H12-X45") == "both-7-E4t-H9g-J12-Z45"
  expect copy_of("solid-0-C4-Y45") == "solid-0-A4-W45"
  expect copy_of("solid-0-B4-Y45") == "solid-0-C4-Z45"
  expect copy_of("solid-0-B4-Z45") == "solid-0-A4-Y45"
  expect copy_of("solid-0-A4-Z45") fails Refusal.copy_off_board
}

test "a copy passes over a place where any track has one of its holes, even the original" {
  expect copy_of("solid-0-D4-V45.solid-0-F4-X45") == "solid-0-B4-T45"
  expect copy_of("solid-0-D4-V45.solid-0-F4-X45", lane: 1) == "solid-0-H4-Z45"
  expect copy_of("solid-0-D4-V45.solid-0-F4-T45") == "solid-0-E4-W45"
  expect copy_of("solid-0-D4-F4-V45") == "solid-0-E4-G4-W45"
  expect copy_of("solid-0-D4-E4-F4-V45") fails Refusal.copy_holes_taken
  expect copy_of("solid-0-B4-Z45.solid-0-A4-K9") fails Refusal.copy_holes_taken
}

test "a copy isn't made as a fourth track" {
  expect copy_of("solid-0-A1-B9.solid-0-F1-G9.solid-0-K1-L9") fails Refusal.too_many_tracks
}
