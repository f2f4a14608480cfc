// Lemmas that the claims about pace rest on. Each shows that rounding doesn't spoil some arithmetic
// which is plain in exact numbers. None of this is built into the page.
import ./ball { Ball }
import ./course { Course, Edge, Spot, is_in_range, is_sound }
import ./pace { is_across_from, is_on_path, ledger_height, ledger_speed }
import ./vector { Vector, is_heading }

pub proof fn covers_its_part(
  from: F64,
  to: F64,
  length: F64,
  fraction: F64,
  part: F64,
  x: F64,
  time: F64,
  speed: F64,
) {
  spec is_in_bounds = from.abs() <= 10.0
    and to.abs() <= 10.0
    and 1e-20 <= length <= 0.02
    and ((to - from) / length).abs() <= 1.000001
    and 0.0 <= fraction <= 1.0
    and part.abs() <= 1.001
    and 0.0 <= time <= 30.0
    and 1e-4 <= speed <= 50.0
    and (x - (from + (to - from) * fraction)).abs() <= 1e-12
  spec later = time + part.abs() * length / speed
  spec covered = speed * (later - time)
  spec moved = from + (to - from) * (fraction + part) - x
  spec cosine = (to - from) / length
  claim if is_in_bounds { later >= time }
  claim if is_in_bounds and part >= 0.0 { (moved - covered * cosine).abs() <= 1e-9 }
  claim if is_in_bounds and part <= 0.0 { (moved - -covered * cosine).abs() <= 1e-9 }

  if is_in_bounds {
    prove (covered - part.abs() * length).abs() <= 1e-10
    prove (length * cosine - (to - from)).abs() <= 1e-13
    prove (moved - (to - from) * part).abs() <= 1e-11
    proof scales_across(covered, part.abs(), length, cosine, to - from)
  }
}

proof fn scales_across(covered: F64, part: F64, length: F64, cosine: F64, width: F64) {
  require 0.0 <= part <= 1.001,
    0.0 <= length <= 0.02,
    cosine.abs() <= 1.000001,
    width.abs() <= 20.0,
    covered.abs() <= 1.0
  require (covered - part * length).abs() <= 1e-10, (length * cosine - width).abs() <= 1e-13
  claim (covered * cosine - part * width).abs() <= 2e-10

  prove (covered * cosine - part * length * cosine).abs() <= 1.5e-10
}

pub proof fn crosses_over(course: Course, from: Spot, is_forward: Bool, to: Spot) {
  require 0 <= from.edge < course.edges.size

  spec edge = course.edges[from.edge]
  spec end = if is_forward { 1.0 } else { 0.0 }
  spec ahead = end - from.fraction
  spec x =
    edge.from.position.x + (edge.to.position.x - edge.from.position.x) * (from.fraction + ahead)

  require identical(to, Spot { edge: from.edge, fraction: end })
    or (is_forward
      and not edge.ends_piece
      and to.edge == from.edge + 1
      and identical(to.fraction, 0.0))
    or (not is_forward
      and not edge.starts_piece
      and to.edge == from.edge - 1
      and identical(to.fraction, 1.0))

  claim if is_sound(course) and 0.0 <= from.fraction <= 1.0 {
    0 <= to.edge < course.edges.size and is_across_from(x, course.edges[to.edge], to.fraction)
  }

  if is_sound(course) and 0.0 <= from.fraction <= 1.0 {
    prove is_in_range(edge)
    prove if is_forward {
      (x - edge.to.position.x).abs() <= 1e-13
    } else {
      (x - edge.from.position.x).abs() <= 1e-13
    }

    is_at_an_end(x, course.edges[to.edge])
  }
}

proof fn is_at_an_end(x: F64, edge: Edge) {
  require is_in_range(edge)
  claim if (x - edge.from.position.x).abs() <= 1e-13 { is_across_from(x, edge, 0.0) }
  claim if (x - edge.to.position.x).abs() <= 1e-13 { is_across_from(x, edge, 1.0) }
}

pub proof fn is_a_share(part: F64, whole: F64) {
  claim if 0.0 < part < whole <= 1.0 { 0.0 <= part / whole <= 1.0 + 1e-15 }
}

pub proof fn stops_short(edge: Edge, fraction: F64, is_forward: Bool, share: F64) {
  spec part = ((if is_forward { 1.0 } else { 0.0 }) - fraction) * share
  spec x = edge.from.position.x + (edge.to.position.x - edge.from.position.x) * (fraction + part)
  spec is_in_bounds = is_in_range(edge) and 0.0 <= fraction <= 1.0 and 0.0 <= share <= 1.0 + 1e-15
  claim if is_in_bounds and is_forward { 0.0 <= part <= 1.001 }
  claim if is_in_bounds and not is_forward { -1.001 <= part <= 0.0 }
  claim if is_in_bounds { is_across_from(x, edge, (fraction + part).clamp(0.0, 1.0)) }

  if is_in_bounds { is_clamped_closely(edge, fraction + part) }
}

proof fn is_clamped_closely(edge: Edge, put: F64) {
  require is_in_range(edge), -1e-14 <= put <= 1.0 + 1e-14

  spec x = edge.from.position.x + (edge.to.position.x - edge.from.position.x) * put
  claim is_across_from(x, edge, put.clamp(0.0, 1.0))
}

// A ball's travel always pays for the rise that its parabola asks for.
proof fn can_afford_its_rise(up: F64, speed: F64, time: F64) {
  spec rise = (up * speed - 9.81 * time) * time + 9.81 * time * time / 2.0
  spec is_in_bounds = up.abs() <= 1.0 + 1e-12 and 0.0 <= speed <= 50.0 and 0.0 <= time <= 0.0021
  claim if is_in_bounds { rise <= speed * speed / (2.0 * 9.81) + 1e-10 }

  if is_in_bounds { prove (speed - 9.81 * time) * (speed - 9.81 * time) >= 0.0 }
}

// A step of this time, to this point, is a step along the parabola.
pub proof fn follows_parabola(heading: Vector, before: Ball, time: F64, to: Vector, height: Int) {
  spec speed = ledger_speed(before)
  spec elapsed = before.time + time - before.time

  require is_heading(heading), 0.0 <= before.time <= 30.0, before.x.abs() <= 1e4
  require 5e-5 <= time <= 0.00201, 0.0 <= speed <= 50.0, speed * time <= 0.0031
  require before.energy.height >= 20_000_000
  require identical(to.x, before.x + (heading.x * speed - 0.0) * time + 0.0)
  require identical(
    to.y,
    ledger_height(before) + (heading.y * speed - 9.81 * time) * time + 9.81 * time * time / 2.0,
  )

  claim 0.0 < elapsed <= 0.0021 and (to.x - before.x).abs() <= 0.004
  claim (to.x - before.x - heading.x * (speed * elapsed)).abs() <= 1e-9
  claim 0.01 <= to.y <= F64(before.energy.height + before.energy.travel) / 1e9 + 2e-10
  claim if 0 <= height <= 100_000_000_000 and (F64(height) / 1e9 - to.y).abs() <= 2e-9 {
    (
      F64(height) / 1e9
        - ledger_height(before)
        - (heading.y * (speed * elapsed) - 9.81 * elapsed * elapsed / 2.0)
    ).abs() <= 1e-8
  }

  can_afford_its_rise(heading.y, speed, time)
  prove (elapsed - time).abs() <= 1e-13
  is_timed_closely(heading.x, speed, time, elapsed)
  is_timed_closely(heading.y, speed, time, elapsed)
}

proof fn is_timed_closely(part: F64, speed: F64, time: F64, elapsed: F64) {
  require part.abs() <= 1.001, 0.0 <= speed <= 50.0, 0.0 <= time <= 0.0021, 0.0 <= elapsed <= 0.0022
  require (elapsed - time).abs() <= 1e-13, speed * time <= 0.0031
  claim (part * speed * time).abs() <= 0.0032
  claim (part * speed * time - part * (speed * elapsed)).abs() <= 1e-11
  claim (9.81 * time * time / 2.0 - 9.81 * elapsed * elapsed / 2.0).abs() <= 1e-11
}

pub proof fn is_near_the_board(course: Course, ball: Ball) {
  claim if is_sound(course) and is_on_path(course, ball) and ball.motion is :rolling(_) {
    ball.x.abs() <= 11.0
  }

  if is_sound(course) and is_on_path(course, ball) and ball.motion is :rolling(roll) {
    prove is_in_range(course.edges[roll.spot.edge])
  }
}

pub proof fn is_at_spot(course: Course, spot: Spot) {
  claim if is_sound(course) and 0 <= spot.edge < course.edges.size and 0.0 <= spot.fraction <= 1.0 {
    is_across_from(course.at(spot).position.x, course.edges[spot.edge], spot.fraction)
      and course.at(spot).position.x.abs() <= 11.0
      and is_heading(course.at(spot).tangent)
  }

  if is_sound(course) and 0 <= spot.edge < course.edges.size {
    prove is_in_range(course.edges[spot.edge])
  }
}

// A flight can leave the board, but not by so much that rounding matters.
pub spec fn is_within_reach(x: F64, steps: Int) -> Bool {
  opaque
  0 <= steps <= 100_000 and x.abs() <= 11.0 + 0.04 * F64(steps)
}

pub proof fn reach_grows(x: F64, next: F64, steps: Int) {
  require 0 <= steps < 100_000
  claim if x.abs() <= 11.0 { is_within_reach(x, 0) }
  claim if is_within_reach(x, steps) { x.abs() <= 1e4 }
  claim if next.abs() <= 11.0 { is_within_reach(next, steps + 1) }
  claim if is_within_reach(x, steps) and (identical(next, x) or x - 0.03 <= next <= x + 0.03) {
    is_within_reach(next, steps + 1)
  }
}

pub proof fn moves_add_up(start: F64, free: F64) {
  claim if start.abs() <= 1e4 { start - 0.03 <= start <= start + 0.03 }
  claim if start.abs() <= 1e4 and start - 0.005 <= free <= start + 0.005 {
    start - 0.03 <= free - 0.0201 <= free <= free + 0.0201 <= start + 0.03
  }
}
