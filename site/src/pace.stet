// How a ball's place and its clock have to agree with its ledger. The claims about motion are
// stated in these terms, which share no function with the code that they judge.
import ./ball { Ball, Flight }
import ./course { Course, Edge, is_sound }
import ./vector { is_heading }

pub spec fn ledger_speed(ball: Ball) -> F64 {
  (2.0 * 9.81 * (F64(ball.energy.travel) / 1e9)).sqrt()
}

pub spec fn ledger_height(ball: Ball) -> F64 { F64(ball.energy.height) / 1e9 }

pub spec fn is_across_from(x: F64, edge: Edge, fraction: F64) -> Bool {
  0.0 <= fraction <= 1.0
    and (x - (edge.from.position.x + (edge.to.position.x - edge.from.position.x) * fraction)).abs()
      <= 1e-12
}

// A rolling ball is as far across the wall as the spot that it's said to be on.
pub spec fn is_on_path(course: Course, ball: Ball) -> Bool {
  ball.motion is not :rolling(roll)
    or (0 <= roll.spot.edge < course.edges.size
      and is_across_from(ball.x, course.edges[roll.spot.edge], roll.spot.fraction))
}

pub spec fn is_placed(course: Course, ball: Ball) -> Bool {
  is_on_path(course, ball) and (ball.motion is not :flying(flight) or is_heading(flight.heading))
}

// The ball goes along an edge, in the time that passes, at the mean of its ledger's speeds. A mean
// of under 0.1 mm a second counts as that.
pub spec fn rolls_in_time(edge: Edge, is_forward: Bool, before: Ball, after: Ball) -> Bool {
  speed = max((ledger_speed(before) + ledger_speed(after)) / 2.0, 1e-4)
  covered = speed * (after.time - before.time)
  cosine = (edge.to.position.x - edge.from.position.x) / edge.length
  after.time >= before.time
    and (after.x - before.x - (if is_forward { covered } else { -covered }) * cosine).abs() <= 1e-9
}

// What the claims about pace start from. A run keeps this true, once it's let go on a sound course.
pub spec fn is_under_way(course: Course, ball: Ball) -> Bool {
  is_sound(course) and is_placed(course, ball) and 0.0 <= ball.time <= 30.0 and ball.x.abs() <= 1e4
}

// A step that starts on the track either rolls in time, or leaves the ball where and when it was.
pub spec fn keeps_rolling_pace(course: Course, before: Ball, after: Ball) -> Bool {
  opaque
  :rolling(roll) = before.motion else return true
  rolls_in_time(course.edges[roll.spot.edge], roll.is_forward, before, after)
    or (is_unmoved(before, after) and after.motion is not :rolling(_))
}

pub spec fn is_unmoved(before: Ball, after: Ball) -> Bool {
  identical(after, Ball { ..before, motion: after.motion })
}

// The ball follows a parabola for up to 2 ms, from its heading and its ledger's speed.
pub spec fn flies_in_time(flight: Flight, before: Ball, after: Ball) -> Bool {
  time = after.time - before.time
  covered = ledger_speed(before) * time
  rise = ledger_height(after) - ledger_height(before)
  0.0 < time <= 0.0021
    and (after.x - before.x - flight.heading.x * covered).abs() <= 1e-9
    and (rise - (flight.heading.y * covered - 9.81 * time * time / 2.0)).abs() <= 1e-8
}
