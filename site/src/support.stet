// What it takes to hold a ball on a track. The claims about rolling are stated in these terms,
// which are worked out from an edge's own numbers and share no function with the code that they
// judge.
import ./ball { Ball, Roll }
import ./course { Course, Edge }

// The push that the rail has to give, for each kilogram: the part of the ball's weight that leans
// on it, and v²/r for the bend. A ball on the left of a rail that runs to the right is on top of
// it.
pub spec fn push_from_rail(edge: Edge, fraction: F64, travel: Int) -> F64 {
  across = edge.from.tangent.x + (edge.to.tangent.x - edge.from.tangent.x) * fraction
  up = edge.from.tangent.y + (edge.to.tangent.y - edge.from.tangent.y) * fraction
  length = (across * across + up * up).sqrt()
  cosine = if length < 1e-12 { 0.0 } else { across / length }
  bend = edge.from.curvature + (edge.to.curvature - edge.from.curvature) * fraction
  speed = (2.0 * 9.81 * (F64(travel) / 1e9)).sqrt()
  9.81 * (cosine * edge.face) + bend * edge.face * (speed * speed)
}

// Whether the ball is on an open track that would have to pull it to keep it there.
pub spec fn needs_pull(course: Course, ball: Ball) -> Bool {
  ball.motion is :rolling(roll)
    and course.edges.get(roll.spot.edge) is some(edge)
    and not edge.is_tube
    and push_from_rail(edge, roll.spot.fraction, ball.energy.travel) < 0.0
}

// Whether a step ends in a tube, though the open track would have had to pull the ball at its
// mouth.
pub spec fn is_pulled_into_tube(course: Course, before: Ball, after: Ball) -> Bool {
  before.motion is :rolling(was)
    and after.motion is :rolling(now)
    and course.edges.get(was.spot.edge) is some(edge)
    and course.edges.get(now.spot.edge) is some(next)
    and not edge.is_tube
    and next.is_tube
    and push_from_rail(edge, if was.is_forward { 1.0 } else { 0.0 }, after.energy.travel) < 0.0
}

// Whether the ball is rolling off either end of a piece.
pub spec fn has_run_out(course: Course, ball: Ball) -> Bool {
  ball.motion is :rolling(roll)
    and course.edges.get(roll.spot.edge) is some(edge)
    and ((roll.is_forward and edge.ends_piece and roll.spot.fraction == 1.0)
      or (not roll.is_forward and edge.starts_piece and roll.spot.fraction == 0.0))
}

// Whether the ball is rolling off the far end of the track's last piece.
pub spec fn is_at_finish(course: Course, ball: Ball) -> Bool {
  has_run_out(course, ball)
    and ball.motion is :rolling(roll)
    and roll.is_forward
    and roll.spot.edge == course.edges.size - 1
}

// What a moment says has happened is what did. A flight is from an end if that's where it began,
// and a ball finishes by rolling off the finish.
pub spec fn is_truly_told(course: Course, before: Ball, after: Ball) -> Bool {
  match (before.motion, after.motion) {
    (:rolling(_), :flying(flight)) =>
      flight.is_from_end == has_run_out(course, before) and not flight.has_clipped
    (:flying(was), :flying(now)) =>
      now.is_from_end == was.is_from_end and (now.has_clipped or not was.has_clipped)
    (_, :ended(:finished)) => is_at_finish(course, before)
    (:ended(_), _) => false
    else => true
  }
}

// Whether the ball is moving, and is held by the other wall from the one that it was last on. A
// ball with under 10 nm of motion is at rest.
pub spec fn changes_walls(course: Course, ball: Ball) -> Bool {
  :rolling(roll) = ball.motion else return false
  edge = course.edges.get(roll.spot.edge) else return false
  push = push_from_rail(edge, roll.spot.fraction, ball.energy.travel)
  is_on_other = if edge.is_tube {
    push != 0.0 and roll.side != (if push < 0.0 { -edge.face } else { edge.face })
  } else {
    not (push < 0.0) and roll.side != edge.face
  }

  is_on_other and not (F64(ball.energy.travel + ball.energy.spin) / 1e9 < 1e-8)
}

// A change of walls is counted as a skid, and nothing else starts one. A ball that takes off in a
// skid keeps the sense of its spin, all through its flight. So does one that the track can't hold,
// whose spin suits the wall that it was last on.
pub spec fn skids_by_the_walls(course: Course, before: Ball, after: Ball) -> Bool {
  has_changed = changes_walls(course, before)
  match (before.motion, after.motion) {
    (:rolling(was), :rolling(now)) => now.has_skidded == (was.has_skidded or has_changed)
      and (now.skid is none or was.skid is not none or has_changed)
    (:rolling(was), :flying(now)) => now.has_skidded == (was.has_skidded or has_changed)
      and (was.skid is not some(sense) or identical(now.spin_sense, sense))
      and (was.skid is not none
        or not needs_pull(course, before)
        or identical(now.spin_sense, -was.side * (if was.is_forward { 1.0 } else { -1.0 })))
    (:flying(was), :flying(now)) =>
      now.has_skidded == was.has_skidded and identical(now.spin_sense, was.spin_sense)
    (:flying(was), :rolling(now)) => now.has_skidded == was.has_skidded and now.skid is none
    else => true
  }
}

// Whether a ball that's rolling forward has got to the end of a loop's top that comes after this
// edge, with no gap between. The end of one edge is the start of the next, unless it ends a piece.
pub spec fn has_left_behind(course: Course, roll: Roll, edge: Int) -> Bool {
  on = course.edges.get(roll.spot.edge) else return false
  here = roll.spot.edge + (if roll.spot.fraction == 1.0 and not on.ends_piece { 1 } else { 0 })
  roll.is_forward
    and 0 <= edge < here < course.edges.size
    and (any way_out in edge + 1..=here { course.edges[way_out].leaves_loop })
    and every later in edge + 1..=here { not course.edges[later].starts_piece }
}

// A flight passes beside just what the ball had left behind when it took off, for as long as it
// lasts, and never lands there.
pub spec fn passes_beside_loops(course: Course, before: Ball, after: Ball) -> Bool {
  match (before.motion, after.motion) {
    (:rolling(roll), :flying(flight)) => every edge in 0..course.edges.size {
      (flight.beside.first <= edge < flight.beside.end) == has_left_behind(course, roll, edge)
    }
    (:flying(was), :flying(now)) => now.beside == was.beside
    (:flying(was), :rolling(now)) => not (was.beside.first <= now.spot.edge < was.beside.end)
    else => true
  }
}
