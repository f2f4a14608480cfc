import ./helpers { read_wall }
import ./notation
import ./race { Race }
import ./release

test "a loop that's added to a ramp turns the ball upside down and back, whichever way it runs" {
  var layout = read_wall(each("plastic.solid-0-A4-V45", "plastic.solid-0-A45-V4"))
  add(edit layout, :looping, 0, 0)
  race = Race(layout)
  edges = race.lanes[0].course.edges
  expect edges.any(edge => edge.normal(edge.from).y < -0.99)
  expect edges.all(edge => not edge.is_kinked())
  expect release.works(race.racers[0].outcome)
}

test "no choice of tubes moves the rail of a loop that's added to a ramp" (from: Hole, to: Hole) {
  if from == to { return }
  var layout = Layout(from, to)
  add(edit layout, :looping, 0, 0) catch _ { return }
  face = if to.column > from.column { 1.0 } else { -1.0 }
  for tubes in 0..64 {
    for index in 0..6 {
      layout.set_span(0, index, if (tubes >> index) & 1 == 1 { :tube } else { :open })
    }

    expect Course(layout.tracks[0].brackets).edges.all(edge => edge.face == face)
  }
}

test "a shape moves aside for the board's edge and for other brackets" {
  var layout = read_wall("plastic.solid-0-A1-A21.solid-0-A11-Z1")
  add(edit layout, :looping, 0, 0) catch refusal { expect refusal == :no_room }
  expect layout.tracks[0].brackets.size == 2
  layout.move_bracket(1, 0, Hole { column: 30, row: 1 })
  add(edit layout, :looping, 0, 0)
  expect notation.write(layout).starts_with("plastic.solid-0-A1-G10-D14-A11-D8-G12-A21.")
}

test "a shape is added whole, or refused for want of room" (from: Hole, to: Hole, shape: Shape) {
  if from == to { return }
  var layout = Layout(from, to)
  add(edit layout, shape, 0, 0) catch refusal {
    expect refusal == :no_room and layout == Layout(from, to)
    return
  }

  expect layout.tracks[0].brackets.size == (if shape == :looping { 7 } else { 5 })
}

test "with nothing picked, or a gap or the finish, the widest stretch of track is used" {
  track = read_wall("plastic.solid-0-A1-B4-C12g-D40-E42").tracks[0]
  expect site(track, each(none, some(2), some(4))) == 1 and site(track, 3) == 3
}
