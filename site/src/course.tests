import math { tau }
import random
import ./examples { Example }
import ./helpers { brackets, hole, random_tracks }
import ./pegboard { Hole }
import ./rails { rail_point }

// Whether the ball's side of the track faces up, just after a bracket.
fn faces_up(text: Str, bracket: Int) -> Bool {
  edge =
    Course(brackets(text)).edges.first_where(each => each.bracket == bracket) else panic("no edge")
  edge.normal(edge.from).y > 0.0
}

fn length_after(course: Course, bracket: Int) -> F64 {
  course.edges.filter(edge => edge.bracket == bracket).sum(edge => edge.length)
}

test "a gap has no track in it, and cuts the course into two pieces" {
  course = Course(brackets("A1-D5g-F9-K21"))
  expect length_after(course, 0).is_near(0.25, 1e-9) and length_after(course, 2).is_near(0.65, 1e-9)
  expect length_after(course, 1) == 0.0
  expect course.edges.count(edge => edge.starts_piece) == 2
  expect course.edges.count(edge => edge.ends_piece) == 2
}

test "every course is sound, as the claims about distances suppose" (seed: u64) {
  courses = random_tracks(seed).map(track => Course(track))
  expect courses.all(course => course.edges.size > 0)
  claim every course in courses { is_sound(course) }
}

// Generated holes crowd into corners and lines, so these tracks fold, and have their longest and
// shortest stretches side by side.
test "a course is sound however its holes are placed" (holes: [Hole]) {
  track = Set.of(holes).keys().map(place => Bracket { hole: place })
  if not (2 <= track.size <= 40) { return }
  course = Course(track)
  expect course.edges.size > 0
  claim is_sound(course)
}

// The curvature of the circle through three points, which is positive if they turn left.
fn curvature_through(a: Vector, b: Vector, c: Vector) -> F64 {
  2.0 * (b - a).cross(c - b) / (a.distance_to(b) * b.distance_to(c) * a.distance_to(c))
}

// These are what the push is worked out from. Here they're found again from positions alone.
test "on any track, the slope and the bend are those of its path, at a bracket too" (seed: u64) {
  for track in random_tracks(seed) {
    edges = Course(track).edges
    for i in 1..edges.size {
      (before, edge) = (edges[i - 1], edges[i])
      if edge.starts_piece or before.is_kinked() or edge.is_kinked() { continue }
      if edge.to.curvature.abs() * tightest_bend > 1.0 { continue }
      (a, b, c) = (before.from.position, edge.from.position, edge.to.position)
      (behind, ahead) = (a.distance_to(b), b.distance_to(c))
      slope = ((b - a) * (ahead / behind) + (c - b) * (behind / ahead)).direction()
      change = (before.from.curvature - edge.from.curvature).abs()
        + (edge.to.curvature - edge.from.curvature).abs()
      expect edge.at(0.0).tangent.distance_to(slope) < 0.01
      expect before.at(1.0).tangent.distance_to(slope) < 0.01
      expect edge.at(0.0).curvature.is_near(curvature_through(a, b, c), 0.01 + change / 3.0)
      expect before.at(1.0).curvature.is_near(edge.at(0.0).curvature, 1e-6)
    }
  }
}

// README.md's rule, for a piece that has no tube.
test "on any track, a piece with no tube has its rail under the way that it runs" (seed: u64) {
  for track in random_tracks(seed) {
    edges = Course(track).edges
    var first = 0
    for last, bracket in track {
      if bracket.onward != :gap and last < track.size - 1 { continue }
      columns = track[first..=last].map(each => each.hole.column)
      ahead = if first == 0 and columns[1] != columns[0] {
        columns[1]
      } else {
        columns[columns.size - 1]
      }

      if track[first..last].all(each => each.onward == :open) {
        for edge in edges.filter(edge => first <= edge.bracket < last) {
          rail = rail_point(edge.from, edge.face)
          is_running_that_way = (edge.from.tangent.x > 0.0) == (ahead >= columns[0])
          if edge.from.tangent.x.abs() > 1e-6 {
            expect (rail.y < edge.from.position.y) == is_running_that_way
          }
        }
      }

      first = last + 1
    }
  }
}

test "the ball rides on top, whichever way a piece runs" {
  expect faces_up("A1-D9", 0) and faces_up("A9-D1", 0)
  expect faces_up("A1-D9g-G12-K2", 2)
}

test "the track is upside down at the top of a loop" {
  expect not faces_up("A1-T14-P19-L15-P11-T17-T25", 3)
}

test "a hairpin turns an open track over, and a tube lets it come out the right way up" {
  expect not faces_up("A5-D20-G23-J20-M1", 3)
  expect faces_up("A5-D20-G23-J20-M1", 0)
  expect faces_up("A5-D20t-G23t-J20-M1", 3)
}

fn mirrored(place: Hole) -> Hole {
  Hole { ..place, column: pegboard.columns + 1 - place.column }
}

// Looks at the open track from the first of a loop's brackets to the last, as it's given and in a
// mirror. A rail on the outside pushes the ball toward the loop's center.
fn expect_rail_outside(track: [Bracket], first: Int, last: Int, center: Hole) {
  reflection = track.map(bracket => Bracket { ..bracket, hole: mirrored(bracket.hole) })
  for (course, middle) in [(Course(track), center), (Course(reflection), mirrored(center))] {
    for edge in course.edges {
      if edge.is_tube or not (first <= edge.bracket < last) { continue }
      expect edge.normal(edge.from).dot(middle.position() - edge.from.position) > 0.0
    }
  }
}

test "whichever stretches of an example's loop are tubes, the rest keep the rail outside" {
  (example, center) = each((Example.leap, "N16"), (Example.slow_loop, "R25"))
  var track = copy example.layout().tracks[0].brackets

  // Each has nine stretches in its first piece, and a bit of `tubes` stands for each stretch.
  for tubes in 0..512 {
    for index in 0..9 {
      track[index].onward = if (tubes >> index) & 1 == 1 { :tube } else { :open }
    }

    expect_rail_outside(track, 2, 8, hole(center))
  }
}

test "a loop of any size keeps its open rail outside, wherever the tubes are" (seed: u64) {
  var rng = random.new(seed)
  (center, count) = (hole("P24"), 3 + rng.below(8))
  (width, height) = (F64(3 + rng.below(5)), F64(3 + rng.below(4)))

  // The loop comes after a ramp, a jump or a switchback, and is followed by a jump or a switchback.
  var track = brackets(["A4-R14", "A2-F8g-R14", "A40-C8t-F5t-I8-R14"][rng.below(3)])
  first = track.size
  for step in 0..=count {
    angle = tau * F64(step) / F64(count)
    crossing = if step == 0 { -1 } else if step == count { 1 } else { 0 }
    right = (width * angle.sin()).round().to_int_clamped() + crossing
    down = (height * angle.cos()).round().to_int_clamped()
    track.push(Bracket { hole: center.shifted(right, down) else panic("it's off the board") })
  }

  track.append(brackets(["V36g-W44-X30", "V40t-X43t-Z40-Z2"][rng.below(2)]))
  for edit bracket in track {
    if bracket.onward == :open and rng.below(2) == 0 { bracket.onward = :tube }
  }

  expect_rail_outside(track, first, first + count, center)
}

test "after a tube turns a run back, falling or climbing, the rail is under the ball" {
  expect faces_up(each("A5-D20t-G23-J20-M1", "A5-D20-G23t-J20-M1"), 3)
  expect faces_up("A5-D20t-G23t-J20-M6t-P3t-S6-V30", each(3, 6))
  expect faces_up("A5-D20t-D23t-J23t-J20-M1", 4)
  expect faces_up(each("A5-T20t-Q23t-N20-P1", "A44-T29t-Q26t-N29-P48"), 3)
}

test "a piece with no tube is hung by its ends, whatever it does between them" {
  expect not faces_up("A1-D9g-R20-T24-Q27-N24-Q21-T25-W28-Z2", 2)
}
