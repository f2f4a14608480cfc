import math { pi }
import ./course { Edge }
import ./energy { gravity, in_meters }
import ./helpers { brackets, run_on }
import ./spline { Sample }
import ./vector { Vector }

fn run_along(course: Course, resistance: F64, kind: Kind) -> Run {
  release(Scene(course, resistance), kind, Spot {})
}

// A course with exact geometry, to compare with the textbook's answers.
fn course_of(samples: [Sample], is_tube: Bool = false) -> Course {
  edges = List.filled_by(samples.size - 1, i => {
    (from, to) = (samples[i], samples[i + 1])
    length = from.position.distance_to(to.position)
    (starts_piece, ends_piece) = (i == 0, i == samples.size - 2)
    Edge { from, to, length, bracket: 0, is_tube, starts_piece, ends_piece }
  })

  Course { edges }
}

// A sheer drop from a height above the loop's bottom, and then a loop whose radius is 20 cm.
fn loop_after(drop: F64, is_tube: Bool = false) -> Course {
  var samples: List<Sample> = [
    Sample {
      position: Vector { x: 0.8, y: 0.1 + drop },
      tangent: Vector { y: -1.0 },
      curvature: 0.0,
    },
  ]
  for degrees in 180..=630 {
    outward = Vector { x: F64(degrees).to_radians().cos(), y: F64(degrees).to_radians().sin() }
    position = Vector { x: 1.0, y: 0.3 } + outward * 0.2
    samples.push(Sample { position, tangent: outward.left(), curvature: 5.0 })
  }

  course_of(samples, is_tube)
}

fn take_off(run: Run) -> Ball? { run.moments.first_where(ball => ball.motion is :flying(_)) }

test "on a straight ramp, the time is that of a steady acceleration" {
  (kind, resistance) = (each(Kind.solid, Kind.hollow), each(0.0, 0.05))
  run = run_on("A1-U16", kind, resistance)

  // The ramp is 125 cm long, and drops 100.
  rate = gravity * (0.8 - resistance * 0.6) * (if kind == :solid { 5.0 / 7.0 } else { 0.6 })
  expect run.ending() == :finished
  expect run.last().time.is_near((2.0 * 1.25 / rate).sqrt(), 1e-5)
  expect run.last().speed().is_near((2.0 * 1.25 * rate).sqrt(), 1e-5)
  expect run.last().rim_speed().is_near(run.last().speed(), 1e-5)
  expect run.last().angle.is_near(-1.25 / 0.02, 1e-6)
}

test "a loop takes a drop of 2.7 radii for a solid ball, and of 17/6 for a hollow one" {
  (kind, radii) = each((Kind.solid, 2.7), (Kind.hollow, 17.0 / 6.0))
  expect run_along(loop_after(radii * 0.2 + 0.001), 0.0, kind).ending() == :finished
  expect take_off(run_along(loop_after(radii * 0.2 - 0.001), 0.0, kind)) is not none
}

test "a ball dropped from the height of a loop's top leaves it at 27/17 of its radius" {
  ball = take_off(run_along(loop_after(0.4), 0.0, :solid)) else panic("it stayed on")
  expect ball.position().y.is_near(0.1 + 0.2 * 27.0 / 17.0, 0.003)
}

// The least drop is between 45.2 and 45.4 cm, by integrating the skid in steps of 2 microseconds.
test "in a tube, a ball has to reach the top of a loop, and pay for its skid on the inner wall" {
  expect run_along(loop_after(0.455, is_tube: true), 0.0, :solid).ending() == :finished
  stalled = run_along(loop_after(0.451, is_tube: true), 0.0, :solid)
  expect stalled.ending() == :stalled and take_off(stalled) is none
}

test "a ball that's fast enough to keep to a tube's outer wall loses nothing to a skid" {
  expect run_along(loop_after(2.7 * 0.2 + 0.001, is_tube: true), 0.0, :solid).last().energy.lost
    == 0
  expect run_along(loop_after(2.7 * 0.2 - 0.005, is_tube: true), 0.0, :solid).last().energy.lost > 0
}

test "a ball that rolls off a dome leaves it where the slope's cosine is 10/17" {
  dome = List.filled_by(300, i => {
    angle = pi / 2.0 - 0.005 * F64(i + 1)
    outward = Vector { x: angle.cos(), y: angle.sin() }
    Sample {
      position: Vector { y: 0.5 } + outward * 0.5,
      tangent: -outward.left(),
      curvature: -2.0,
    }
  })

  ball = take_off(run_along(course_of(dome), 0.0, :solid)) else panic("it stayed on")
  expect ball.position().y.is_near(0.5 + 0.5 * 10.0 / 17.0, 0.003)
}

test "rolling losses grow with the track's push, as they do round a loop" {
  run = run_along(loop_after(1.0), 0.001, :solid)

  // At a height y above the bottom, the push is (10/7)(1 - y) / 0.2 + (0.2 - y) / 0.2 weights.
  // Over the turn and a quarter, y adds up to 0.2 (2.5 pi - 1).
  heights = 0.2 * (2.5 * pi - 1.0)
  expected = 0.001 * ((10.0 / 7.0) * (2.5 * pi - heights) + 0.2 * 2.5 * pi - heights)
  expect in_meters(run.last().energy.lost).is_near(expected, expected * 0.02)
}

test "a ball stalls on a hill that's as high as its release, and rolls back" {
  run = run_on("K1-U20-K39", resistance: 0.015)
  furthest = run.moments.max_by(ball => ball.x) else panic("there are no moments")
  expect run.ending() == :stalled and 0.74 < furthest.position().y < 0.78
  expect run.moments.any(ball => ball.time > furthest.time and ball.x < 0.5)
}

test "a ball doesn't start on a level, rising or too gentle track" {
  run = run_on(each("M1-M30", "M1-A30", "M1-N40"), resistance: 0.05)
  expect run.ending() == :stalled and run.last().time == 0.0
}

test "a ball jams where the track folds back on itself" {
  expect run_on("A1t-K11t-F6").ending() == :jammed
}

test "a ball that presses on a tube's lid loses as much as one on its floor" {
  var upside_down = Course(brackets("A1t-U16"))
  for edit edge in upside_down.edges { edge.face = -1.0 }
  expect in_meters(run_along(upside_down, 0.05, :solid).last().energy.lost)
    .is_near(0.05 * 0.75, 1e-6)
}
