import ./helpers { hole }

// Four brackets in a row, with a gap between the middle two.
fn jump() -> Layout {
  var layout = Layout(hole("A1"), hole("B2"))
  layout.add_bracket(0, 1, hole("C3"))
  layout.add_bracket(0, 2, hole("D4"))
  layout.set_span(0, 1, :gap)
  layout
}

fn spans(layout: Layout) -> List<Span> { layout.tracks[0].brackets.map(bracket => bracket.onward) }

test "a hole that any track uses is refused" {
  var layout = jump()
  layout.add_track(hole("A2"), hole("Z9"))
  expect layout.move_bracket(0, 0, hole("Z9")) fails Refusal.hole_taken
  expect layout.add_bracket(1, 0, hole("C3")) fails Refusal.hole_taken
  expect layout.add_track(hole("M5"), hole("A1")) fails Refusal.hole_taken
  layout.move_bracket(1, 1, hole("Z8"))
  layout.move_bracket(0, 0, hole("Z9"))
}

test "no piece is left hanging from one bracket" {
  var layout = jump()
  expect layout.remove_bracket(0, each(0..4)) fails Refusal.loose_piece
  expect layout.set_span(0, each(0, 2, 3), :gap) fails Refusal.loose_piece
}

test "a gap stays a gap when a bracket is added in it or taken from its edge" {
  var layout = jump()
  layout.add_bracket(0, 1, hole("B3"))
  expect spans(layout) == [:open, :open, :gap, :open, :open]
  layout.remove_bracket(0, 2)
  expect layout == jump()
}

test "the forty-first bracket and the fourth track are refused" {
  var layout = Layout(hole("A1"), hole("A2"))
  for column in 3..=40 { layout.add_bracket(0, column - 2, hole("A{column}")) }
  expect layout.add_bracket(0, 5, hole("B1")) fails Refusal.too_many_brackets
  expect layout.remove_track(0) fails Refusal.last_track
  layout.add_track(hole("C1"), hole("C2"))
  layout.add_track(hole("D1"), hole("D2"))
  expect layout.add_track(hole("E1"), hole("E2")) fails Refusal.too_many_tracks
}
