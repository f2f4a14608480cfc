// How a ball's place and its clock have to agree with its ledger. The claims about motion are
// stated in these terms, which share no function with the code that they judge.
import ./ball { Ball }
import ./course { Course, Edge, Spot, is_in_range, is_sound }

pub spec fn ledger_speed(ball: Ball) -> F64 {
  (2.0 * 9.81 * (F64(ball.energy.travel) / 1e9)).sqrt()
}

pub spec fn ledger_height(ball: Ball) -> F64 { F64(ball.energy.height) / 1e9 }

pub spec fn is_across_from(x: F64, edge: Edge, fraction: F64) -> Bool {
  0.0 <= fraction <= 1.0
    and (x - (edge.from.position.x + (edge.to.position.x - edge.from.position.x) * fraction)).abs()
      <= 1e-12
}

// A rolling ball is as far across the wall as the spot that it's said to be on.
pub spec fn is_on_path(course: Course, ball: Ball) -> Bool {
  ball.motion is not :rolling(roll)
    or (0 <= roll.spot.edge < course.edges.size
      and is_across_from(ball.x, course.edges[roll.spot.edge], roll.spot.fraction))
}

// The ball goes along an edge, in the time that passes, at the mean of its ledger's speeds. A mean
// of under 0.1 mm a second counts as that.
pub spec fn rolls_in_time(edge: Edge, is_forward: Bool, before: Ball, after: Ball) -> Bool {
  speed = max((ledger_speed(before) + ledger_speed(after)) / 2.0, 1e-4)
  covered = speed * (after.time - before.time)
  cosine = (edge.to.position.x - edge.from.position.x) / edge.length
  after.time >= before.time
    and (after.x - before.x - (if is_forward { covered } else { -covered }) * cosine).abs() <= 1e-9
}

// What the claims about pace start from. A run keeps this true, once it's let go on a sound course.
pub spec fn is_under_way(course: Course, ball: Ball) -> Bool {
  is_sound(course) and is_on_path(course, ball) and 0.0 <= ball.time <= 30.0
}

// A step that starts on the track either rolls in time, or leaves the ball where and when it was.
pub spec fn keeps_rolling_pace(course: Course, before: Ball, after: Ball) -> Bool {
  :rolling(roll) = before.motion else return true
  rolls_in_time(course.edges[roll.spot.edge], roll.is_forward, before, after)
    or is_unmoved(before, after)
}

pub spec fn is_unmoved(before: Ball, after: Ball) -> Bool {
  identical(after, Ball { ..before, motion: after.motion })
}

// The rest is the arithmetic that the proofs need, with its rounding.

pub proof fn covers_its_part(
  from: F64,
  to: F64,
  length: F64,
  fraction: F64,
  part: F64,
  x: F64,
  time: F64,
  speed: F64,
) {
  spec is_in_bounds = from.abs() <= 10.0
    and to.abs() <= 10.0
    and 1e-20 <= length <= 0.02
    and ((to - from) / length).abs() <= 1.000001
    and 0.0 <= fraction <= 1.0
    and part.abs() <= 1.001
    and 0.0 <= time <= 30.0
    and 1e-4 <= speed <= 50.0
    and (x - (from + (to - from) * fraction)).abs() <= 1e-12
  spec later = time + part.abs() * length / speed
  spec covered = speed * (later - time)
  spec moved = from + (to - from) * (fraction + part) - x
  spec cosine = (to - from) / length
  claim if is_in_bounds { later >= time }
  claim if is_in_bounds and part >= 0.0 { (moved - covered * cosine).abs() <= 1e-9 }
  claim if is_in_bounds and part <= 0.0 { (moved - -covered * cosine).abs() <= 1e-9 }

  if is_in_bounds {
    prove (covered - part.abs() * length).abs() <= 1e-10
    prove (length * cosine - (to - from)).abs() <= 1e-13
    prove (moved - (to - from) * part).abs() <= 1e-11
    proof scales_across(covered, part.abs(), length, cosine, to - from)
  }
}

proof fn scales_across(covered: F64, part: F64, length: F64, cosine: F64, width: F64) {
  require 0.0 <= part <= 1.001,
    0.0 <= length <= 0.02,
    cosine.abs() <= 1.000001,
    width.abs() <= 20.0,
    covered.abs() <= 1.0
  require (covered - part * length).abs() <= 1e-10, (length * cosine - width).abs() <= 1e-13
  claim (covered * cosine - part * width).abs() <= 2e-10

  prove (covered * cosine - part * length * cosine).abs() <= 1.5e-10
  prove (part * (length * cosine) - part * width).abs() <= 1e-12
}

pub proof fn crosses_over(course: Course, from: Spot, is_forward: Bool, to: Spot) {
  require 0 <= from.edge < course.edges.size

  spec edge = course.edges[from.edge]
  spec end = if is_forward { 1.0 } else { 0.0 }
  spec ahead = end - from.fraction
  spec x =
    edge.from.position.x + (edge.to.position.x - edge.from.position.x) * (from.fraction + ahead)

  require identical(to, Spot { edge: from.edge, fraction: end })
    or (is_forward
      and not edge.ends_piece
      and to.edge == from.edge + 1
      and identical(to.fraction, 0.0))
    or (not is_forward
      and not edge.starts_piece
      and to.edge == from.edge - 1
      and identical(to.fraction, 1.0))

  claim if is_sound(course) and 0.0 <= from.fraction <= 1.0 {
    0 <= to.edge < course.edges.size and is_across_from(x, course.edges[to.edge], to.fraction)
  }

  if is_sound(course) and 0.0 <= from.fraction <= 1.0 {
    prove is_in_range(edge)
    prove 0 <= to.edge < course.edges.size and is_in_range(course.edges[to.edge])
    prove if is_forward {
      (x - edge.to.position.x).abs() <= 1e-13
    } else {
      (x - edge.from.position.x).abs() <= 1e-13
    }

    is_at_an_end(x, course.edges[to.edge])
  }
}

proof fn is_at_an_end(x: F64, edge: Edge) {
  require is_in_range(edge)
  claim if (x - edge.from.position.x).abs() <= 1e-13 { is_across_from(x, edge, 0.0) }
  claim if (x - edge.to.position.x).abs() <= 1e-13 { is_across_from(x, edge, 1.0) }
}

pub proof fn stops_short(edge: Edge, fraction: F64, is_forward: Bool, share: F64) {
  spec part = ((if is_forward { 1.0 } else { 0.0 }) - fraction) * share
  spec x = edge.from.position.x + (edge.to.position.x - edge.from.position.x) * (fraction + part)
  spec is_in_bounds = is_in_range(edge) and 0.0 <= fraction <= 1.0 and 0.0 <= share <= 1.0 + 1e-15
  claim if is_in_bounds and is_forward { 0.0 <= part <= 1.001 }
  claim if is_in_bounds and not is_forward { -1.001 <= part <= 0.0 }
  claim if is_in_bounds { is_across_from(x, edge, (fraction + part).clamp(0.0, 1.0)) }

  if is_in_bounds {
    prove -1e-14 <= fraction + part <= 1.0 + 1e-14
    is_clamped_closely(edge, fraction + part)
  }
}

proof fn is_clamped_closely(edge: Edge, put: F64) {
  require is_in_range(edge), -1e-14 <= put <= 1.0 + 1e-14

  spec x = edge.from.position.x + (edge.to.position.x - edge.from.position.x) * put
  claim is_across_from(x, edge, put.clamp(0.0, 1.0))
}
