import math { tau }
import ./examples { Example }
import ./helpers { brackets, random_tracks, tape_error, wild_track }
import ./race { Race }
import ./release
import ./track { can_hang }

test "a loop's rail is longer than the ball's path by the ball's circumference" {
  course = Course(brackets("T1-T10-T20-T25-P29-L25-P21-T26-T31-T38-T48"))
  path = course.edges.sum(edge => edge.length)
  expect rail_length(course.edges).is_near(path + tau * 0.02, 0.005)
  expect tilt(course, 5).ends_with(", overhanging")
    and not tilt(course, 3).ends_with(", overhanging")
}

test "a fold and a bulge are problems, and no example has either" {
  expect problems(Course(brackets("A1-K11-F6"))) == ["bends too tightly for a ball at K11"]
  expect problems(Course(brackets("A1-Z10-Z40-A48"))) == ["bulges off the board at Z11"]
  for example in Example.all {
    for lane in Race(example.layout()).lanes { expect problems(lane.course) == [] }
  }
}

// The centimeters of wall that a ball could touch, on each side of these edges.
fn walls(edges: [Edge]) -> List<F64> {
  [1.0, -1.0].map(side => {
    100.0 * edges.filter(edge => has_rail(edge, side)).sum(edge => {
      rail_point(edge.from, side).distance_to(rail_point(edge.to, side))
    })
  })
}

test "on any track, no stretch or piece is listed shorter than either of its walls" (seed: u64) {
  track = wild_track(seed)
  if not can_hang(track) { return }
  course = Course(track)
  var needed: List<F64> = [0.0]
  for index, fitting in fittings(0, track, course)[..track.size - 1] {
    if track[index].onward == :gap {
      needed.push(0.0)
      continue
    }

    longer = walls(course.edges.filter(edge => edge.bracket == index)).max() else panic("no wall")
    listed = fitting.onward.words().list()[1].to_float() else panic("it has no length")
    expect listed.is_near(longer, 0.5001)
    needed[needed.size - 1] += longer
  }

  expect cut_lengths(course).size == needed.size
  for index, length in cut_lengths(course) {
    expect needed[index] - 1e-4 <= F64(length) < needed[index] + 1.0
  }
}

// On a bend that goes one way, the outer wall gains the ball's radius for each radian of the turn.
test "a tube that bends one way and then the other is measured on the outside of each stretch" {
  course = Course(brackets("A5t-E20t-I23t-M20t-Q17t-U20-Y35"))
  outside = List.filled_by(5, bracket => {
    edges = course.edges.filter(edge => edge.bracket == bracket)
    turn = edges.sum(edge => edge.from.tangent.cross(edge.to.tangent).asin())
    edges.sum(edge => edge.length) + 0.02 * turn.abs()
  })

  expect rail_length(course.edges.filter(edge => edge.is_tube)).is_near(outside.sum(), 1e-4)
}

test "the first piece of the switchbacks is just over 336 cm" {
  edges = Course(Example.switchbacks.layout().tracks[0].brackets).edges
  expect rail_length(edges.filter(edge => edge.bracket < 6)).is_near(3.3605, 0.0001)
}

fn expect_true_places(track: [Bracket], every_so_many: Int) {
  course = Course(track)
  marks = release.marks(course)
  for mark in 0..marks.size by every_so_many {
    found = tape_place(course, marks[mark])
    expect tape_error(course, marks[mark], found.bracket, found.centimeters) <= 1.0
    expect course.edges[marks[mark].edge].bracket == found.bracket - 1
  }
}

test "on any track, a place that's measured from its bracket is within 1 cm of its mark" (
  seed: u64,
) {
  for track in random_tracks(seed) { expect_true_places(track, 7) }
}

// The second track's tube has walls that are equal.
test "every place in a tube that bends both ways is within 1 cm of its mark" {
  expect_true_places(brackets(each("A5t-E20t-I23t-M20t-Q17t-U20-Y35", "A1-B9t-J13-K21")), 1)
}

// The ramp is straight, and each of its stretches is 50 cm long.
test "a mark that's at a bracket is measured from that one" {
  course = Course(brackets("A1-G9t-M17-S25"))
  places = release.marks(course).map(spot => tape_place(course, spot))
  expect places[49].words_up_to(places[50]) == "49 cm past bracket 1 to 0 cm past bracket 2"
  expect places[50].words_up_to(places[51]) == "0 to 1 cm past bracket 2"
  expect places[100].words_up_to(places[100]) == "0 cm past bracket 3"
}
