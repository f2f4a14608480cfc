// These judge a run from outside, on wild tracks, by where the ball is and when.
import ./ball { Ball }
import ./course { Course, Spot }
import ./energy { Kind, gravity }
import ./helpers { brackets, wild_track }
import ./pegboard { Hole }
import ./rails { has_rail, rail_point }
import ./run { Scene }
import ./track { Bracket, can_hang }
import ./vector { Vector }

// This looks only at where the ball is and when, which is what the page draws.
fn expect_fair_motion(track: [Bracket], kind: Kind) {
  if not can_hang(track) { return }
  outcome = run.release(Scene(Course(track), 0.015), kind, Spot {})
  top = outcome.moments[0].position().y
  for i in 1..outcome.moments.size {
    (before, after) = (outcome.moments[i - 1], outcome.moments[i])
    moved = before.position().distance_to(after.position())
    fastest = (2.0 * gravity * (top - min(before.position().y, after.position().y))).sqrt()

    // A touch sets the ball back on the rail's surface, from up to a step inside it.
    is_touch = before.motion is :flying(_) and after.energy.lost > before.energy.lost
    expect after.position().y <= top and after.time >= before.time and moved < 0.012
    expect moved <= fastest * (after.time - before.time) + (if is_touch { 0.004 } else { 1e-6 })
  }
}

test "on any track, a ball moves without a jump, and no faster than its drop allows" (
  seed: u64,
  kind: Kind,
) {
  expect_fair_motion(wild_track(seed), kind)
}

test "a ball that hits the back of a kinked tube isn't taken inside it" {
  expect_fair_motion(wild_track(4442716886222448640), :solid)
}

fn velocity(from: Ball, to: Ball) -> Vector {
  (to.position() - from.position()) / (to.time - from.time)
}

// The force on the ball besides its weight, for each kilogram, by Newton's second law.
fn force(before: Ball, now: Ball, after: Ball) -> Vector {
  (velocity(now, after) - velocity(before, now)) * (2.0 / (after.time - before.time))
    + Vector { y: gravity }
}

fn expect_no_pull(track: [Bracket], kind: Kind) {
  if not can_hang(track) { return }
  course = Course(track)
  moments = run.release(Scene(course, 0.015), kind, Spot {}).moments
  for i in 2..moments.size {
    (before, now, after) = (moments[i - 2], moments[i - 1], moments[i])
    (:rolling(was), :rolling(roll), :rolling(next)) =
      (before.motion, now.motion, after.motion) else continue
    edge = course.edges[roll.spot.edge]

    // Three points only give a force if they're whole edges apart, and on one stretch of track.
    is_whole = was.spot.fraction == next.spot.fraction and was.turns == next.turns
    if edge.is_tube or not is_whole or course.edges[was.spot.edge].bracket != edge.bracket {
      continue
    }

    push = force(before, now, after).dot(edge.normal(course.at(roll.spot)))
    expect push > -0.01 * gravity
  }
}

test "on any open track, a rolling ball moves as if it's pushed and never pulled" (
  seed: u64,
  kind: Kind,
) {
  expect_no_pull(wild_track(seed), kind)
}

fn crosses(a: Vector, b: Vector, c: Vector, d: Vector) -> Bool {
  (b - a).cross(c - a) * (b - a).cross(d - a) < 0.0
    and (d - c).cross(a - c) * (d - c).cross(b - c) < 0.0
}

fn expect_no_passing_through(from: Hole, to: Hole, is_tube: Bool) {
  // The piece is kept clear of the ramp, so that it doesn't count as standing beside it.
  (start, end) = (Hole { ..from, row: max(from.row, 9) }, Hole { ..to, row: max(to.row, 9) })
  if start == end { return }
  piece = [
    Bracket { hole: start, onward: if is_tube { :tube } else { :open } },
    Bracket { hole: end },
  ]
  course = Course(brackets("A1 E9 E14>") + piece)
  edge = course.edges.last() else panic("there's no track")
  moments = run.release(Scene(course, 0.015), :solid, Spot {}).moments
  for side in [1.0, -1.0].filter(side => has_rail(edge, side)) {
    tip = rail_point(edge.to, side)
    other_tip = tip + start.position() - end.position()
    for i in 1..moments.size {
      expect not crosses(moments[i - 1].position(), moments[i].position(), tip, other_tip)
    }
  }
}

test "a ball that's thrown at a lone piece of track never passes through it" (
  from: Hole,
  to: Hole,
  is_tube: Bool,
) {
  expect_no_passing_through(from, to, is_tube)
}

test "a ball that slides to a stop on top of a tube doesn't sink into it" {
  expect_no_passing_through(Hole { column: 1, row: 12 }, Hole { column: 44, row: 9 }, true)
}
