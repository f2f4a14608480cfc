// How a ball goes along the track, and where the track stops holding it.
import ./ball { Ball, Flight, Roll, radius }
import ./course { Course, Edge, Section, Spot, is_in_range, is_sound }
import ./energy { follows, gravity, head_for_speed, head_of, in_meters }
import ./pace {
  is_across_from, is_on_path, is_placed, is_under_way, is_unmoved, keeps_rolling_pace,
  rolls_in_time,
}
import ./rails { rail_point }
import ./rounding
import ./skid { Skid, Slide }
import ./spline { Sample }
import ./support {
  has_run_out, is_at_finish, is_pulled_into_tube, is_truly_told, needs_pull, passes_beside_loops,
  skids_by_the_walls,
}
import ./vector { Vector }

// A ball that has turned back this often has tried both ways out of a dip, and is staying there.
const most_turns = 3

// A ball with less motion than this, in meters of head, is at rest. It only starts on a slope that
// beats its drag by this grade, since on a gentler one it would creep along with no speed at all.
const resting_head = 1e-8
const starting_grade = 1e-4

// How hard the track has to push to keep a ball on it, for each kilogram. It's negative if the
// track would have to pull. `upward` is how far the track faces up, from 1 to -1, and `cupping` is
// its curvature, which is positive in a dip or a loop and negative over a crest.
pub fn push_needed(upward: F64, cupping: F64, speed: F64) -> F64 {
  gravity * upward + cupping * (speed * speed)
}

pub proof fn pushes_make_sense(upward: F64, cupping: F64, speed: F64) {
  require upward.abs() <= 1.0, cupping.abs() <= 1e3, 0.0 <= speed <= 50.0

  // A dip never throws a ball off.
  claim if upward >= 0.0 and cupping >= 0.0 { push_needed(upward, cupping, speed) >= 0.0 }

  // Nothing holds a ball under an overhang that's straight or bulges, or under any when it's still.
  claim if upward <= -1e-6 and cupping <= 0.0 { push_needed(upward, cupping, speed) < 0.0 }
  claim if upward <= -1e-6 { push_needed(upward, cupping, 0.0) < 0.0 }
}

fn push_at(edge: Edge, here: Sample, speed: F64) -> F64 {
  push_needed(edge.normal(here).y, here.curvature * edge.face, speed)
}

// By Newton's second law, the track's force is what turns the ball, less its weight. The push is
// the part of that force that points to the ball from its rail, where that rail is drawn and hit.
pub proof fn push_is_newtons(edge: Edge, here: Sample, speed: F64) {
  require edge.face == 1.0 or edge.face == -1.0
  require here.position.x.abs() <= 10.0, here.position.y.abs() <= 10.0
  require here.tangent.x.abs() <= 1.001, here.tangent.y.abs() <= 1.001
  require (here.tangent.dot(here.tangent) - 1.0).abs() <= 1e-14
  require here.curvature.abs() <= 100.0, 0.0 <= speed <= 50.0

  spec turning = here.curvature * (speed * speed)
  spec force = Vector { x: -here.tangent.y * turning, y: here.tangent.x * turning + 9.81 }
  spec away = (here.position - rail_point(here, edge.face)) / 0.02
  claim (push_at(edge, here, speed) - force.dot(away)).abs() <= 1e-6
}

// Puts a ball on the wall that's pushing it. Its spin doesn't suit another wall, so one that's
// moving starts to skid when it changes.
fn on_wall(edge: Edge, ball: Ball, roll: Roll, push: F64) -> Roll {
  if edge.is_tube and push == 0.0 { return roll }
  side = if push < 0.0 { -edge.face } else { edge.face }
  is_at_rest = in_meters(ball.energy.motion()) < resting_head
  if side == roll.side or is_at_rest { return Roll { ..roll, side } }
  Roll { ..roll, side, skid: roll.spin_sense(), has_skidded: true }
}

fn is_at_end(course: Course, roll: Roll) -> Bool {
  edge = course.edges[roll.spot.edge]
  if roll.is_forward {
    edge.ends_piece and roll.spot.fraction == 1.0
  } else {
    edge.starts_piece and roll.spot.fraction == 0.0
  }
}

// Takes a ball to the end of its edge, or to where it stops or its skid ends, unless it leaves the
// track.
pub fn step(course: Course, resistance: F64, ball: Ball, roll: Roll) -> Ball {
  proved require identical(ball.motion, :rolling(roll))
  claim follows(ball.energy, result.energy)
  claim if needs_pull(course, ball) { result.motion is :flying(_) }
  claim not is_pulled_into_tube(course, ball, result)
  claim if result.motion is :flying(_) { needs_pull(course, ball) or has_run_out(course, ball) }
  claim is_truly_told(course, ball, result)
  claim skids_by_the_walls(course, ball, result)
  claim passes_beside_loops(course, ball, result)
  claim if is_at_finish(course, ball) and not needs_pull(course, ball) {
    result.motion is :ended(:finished)
  }

  claim if is_under_way(course, ball) and 0.0 <= resistance <= 1.0 {
    keeps_rolling_pace(course, ball, result) and is_placed(course, result)
  }

  edge = course.edges[roll.spot.edge]
  push = push_at(edge, edge.at(roll.spot.fraction), ball.speed())
  if push < 0.0 and not edge.is_tube { return take_off(course, ball, roll) }
  held = on_wall(edge, ball, roll, push)
  if is_at_end(course, roll) { return run_out(course, ball, held) }
  if edge.is_kinked() { return ball.ended(:jammed) }
  if roll.turns >= most_turns { return ball.ended(:stalled) }
  proof push_is_finite(edge, roll.spot.fraction, ball.speed())
  if held.skid is not none { return skid_on(course, ball, held, push) }
  drag = resistance * push.abs() / gravity
  prove if is_under_way(course, ball) and 0.0 <= resistance <= 1.0 {
    is_in_range(edge) and 0.0 <= ball.speed() <= 50.0 and push.abs() <= 1e20
  }

  prove if is_under_way(course, ball) and 0.0 <= resistance <= 1.0 { 0.0 <= drag <= 1e20 }
  roll_on(course, ball, held, drag)
}

fn take_off(course: Course, ball: Ball, roll: Roll) -> Ball {
  proved require sets_out(ball, roll)
  claim result.motion is :flying(_)
    and is_unmoved(ball, result)
    and is_truly_told(course, ball, result)
  claim result.motion is :flying(flight)
    and flight.has_skidded == roll.has_skidded
    and identical(flight.spin_sense, roll.spin_sense())
  claim passes_beside_loops(course, ball, result)
  claim if is_under_way(course, ball) { is_placed(course, result) }

  proof rounding.is_at_spot(course, roll.spot)
  flight = Flight {
    heading: course.at(roll.spot).tangent * roll.way(),
    spin_sense: roll.spin_sense(),
    began: ball.time,
    is_from_end: is_at_end(course, roll),
    has_skidded: roll.has_skidded,
    beside: if roll.is_forward { course.before_way_out(roll.spot) } else { Section {} },
  }

  Ball { ..ball, motion: :flying(flight) }
}

// The track's start has a stop on it. Every other end of a piece is open.
fn run_out(course: Course, ball: Ball, roll: Roll) -> Ball {
  proved require sets_out(ball, roll)

  if roll.is_forward and roll.spot.edge == course.edges.size - 1 { return ball.ended(:finished) }
  if not roll.is_forward and roll.spot.edge == 0 { return ball.ended(:stalled) }
  take_off(course, ball, roll)
}

// What a step along the track costs. A drag is the head that rolling costs for each meter.
type Rub = drag(F64) | slide(Slide)

// The ball is at this roll's spot, and is going its way.
spec fn sets_out(ball: Ball, roll: Roll) -> Bool {
  ball.motion is :rolling(was)
    and identical(was.spot, roll.spot)
    and was.is_forward == roll.is_forward
}

// What a step along the track keeps to, however the ball is rubbed.
spec fn is_fair_step(course: Course, roll: Roll, before: Ball, after: Ball) -> Bool {
  follows(before.energy, after.energy)
    and after.motion is :rolling(now)
    and now.has_skidded == roll.has_skidded
    and (now.skid is none or roll.skid is not none)
    and not is_pulled_into_tube(course, before, after)
}

spec fn is_in_step(course: Course, roll: Roll, before: Ball, after: Ball) -> Bool {
  rolls_in_time(course.edges[roll.spot.edge], roll.is_forward, before, after)
    and is_on_path(course, after)
}

fn roll_on(course: Course, ball: Ball, roll: Roll, drag: F64) -> Ball {
  proved require sets_out(ball, roll)
  claim is_fair_step(course, roll, ball, result)
  claim if is_under_way(course, ball) and 0.0 <= drag <= 1e20 {
    is_in_step(course, roll, ball, result)
  }

  edge = course.edges[roll.spot.edge]
  ahead = roll.end() - roll.spot.fraction
  cost = ahead * (edge.to.position.y - edge.from.position.y) + ahead.abs() * edge.length * drag
  in_hand = in_meters(ball.energy.motion())
  is_held = in_hand < resting_head and cost > -starting_grade * ahead.abs() * edge.length
  if cost <= in_hand and not is_held { return go_across(course, ball, roll, :drag(drag)) }

  share = if is_held { 0.0 } else { in_hand / cost }
  prove if is_under_way(course, ball) and 0.0 <= drag <= 1e20 {
    is_in_range(edge) and cost.abs() <= 1e21 and 0.0 <= share <= 1.0 + 1e-15
  }

  turned = Roll { ..roll, is_forward: not roll.is_forward, turns: roll.turns + 1 }
  go_partway(course, ball, roll, :drag(drag), share, turned)
}

fn skid_on(course: Course, ball: Ball, roll: Roll, push: F64) -> Ball {
  proved require sets_out(ball, roll) and roll.skid is not none
  claim is_fair_step(course, roll, ball, result)
  claim if is_under_way(course, ball) { is_in_step(course, roll, ball, result) }

  edge = course.edges[roll.spot.edge]
  room = (roll.end() - roll.spot.fraction).abs() * edge.length
  rise = roll.way() * (edge.to.position.y - edge.from.position.y) / edge.length
  rim = ball.rim_speed() * roll.spin_sense() * roll.rolling_sense()
  slide = Skid { speed: ball.speed(), rim }.slide(ball.kind.inertia, push, rise, room)
  sense = if slide.end.rim < 0.0 { -roll.rolling_sense() } else { roll.rolling_sense() }
  onward = Roll { ..roll, skid: sense }
  next = match slide.outcome {
    :crosses => return go_across(course, ball, onward, :slide(slide))
    :grips => Roll { ..onward, skid: none }

    // A ball that's still spinning may yet get further, so this isn't one of its turns.
    :stops => Roll { ..onward, is_forward: not roll.is_forward }
  }

  share = if slide.distance > 0.0 { slide.distance / room } else { 0.0 }
  prove if is_under_way(course, ball) { is_in_range(edge) and 0.0 <= room <= 0.03 }
  proof rounding.is_a_share(slide.distance, room)
  go_partway(course, ball, roll, :slide(slide), share, next)
}

fn go_across(course: Course, ball: Ball, roll: Roll, rub: Rub) -> Ball {
  proved require sets_out(ball, roll)
  claim is_fair_step(course, roll, ball, result)
  claim if is_under_way(course, ball) { is_in_step(course, roll, ball, result) }

  edge = course.edges[roll.spot.edge]
  next = crossed(edge, roll)
  proof rounding.crosses_over(course, roll.spot, roll.is_forward, next.spot)
  across = moved(edge, ball, roll, roll.end() - roll.spot.fraction, rub, next)

  // A tube hides the push at the end of the open track before it. If that's a pull, the ball is
  // kept on the open side, to take off from there.
  is_mouth = not edge.is_tube and course.edges[next.spot.edge].is_tube
  if not (is_mouth and push_at(edge, edge.at(roll.end()), across.speed()) < 0.0) { return across }
  outside = Roll { ..roll, spot: Spot { ..roll.spot, fraction: roll.end() } }
  proof rounding.crosses_over(course, roll.spot, roll.is_forward, outside.spot)
  Ball { ..across, motion: :rolling(outside) }
}

// Goes this share of the way to the end of the edge, and is then as `next` says, but for its spot.
fn go_partway(course: Course, ball: Ball, roll: Roll, rub: Rub, share: F64, next: Roll) -> Ball {
  proved require sets_out(ball, roll)
  proved require next.has_skidded == roll.has_skidded
    and (next.skid is none or roll.skid is not none)
  claim is_fair_step(course, roll, ball, result)
  claim if is_under_way(course, ball) and 0.0 <= share <= 1.0 + 1e-15 {
    is_in_step(course, roll, ball, result)
  }

  edge = course.edges[roll.spot.edge]
  part = (roll.end() - roll.spot.fraction) * share
  spot = Spot { ..roll.spot, fraction: (roll.spot.fraction + part).clamp(0.0, 1.0) }
  proof rounding.stops_short(edge, roll.spot.fraction, roll.is_forward, share)
  moved(edge, ball, roll, part, rub, Roll { ..next, spot })
}

// Where a ball is once it has rolled to the end of this edge.
fn crossed(edge: Edge, roll: Roll) -> Roll {
  index = roll.spot.edge
  spot = match roll.is_forward {
    true if edge.ends_piece => Spot { edge: index, fraction: 1.0 }
    true => Spot { edge: index + 1, fraction: 0.0 }
    false if edge.starts_piece => Spot { edge: index, fraction: 0.0 }
    false => Spot { edge: index - 1, fraction: 1.0 }
  }

  Roll { ..roll, spot }
}

// `part` is a fraction of the edge, and is negative for a ball that rolls backward.
fn moved(edge: Edge, ball: Ball, roll: Roll, part: F64, rub: Rub, next: Roll) -> Ball {
  claim follows(ball.energy, result.energy) and identical(result.motion, :rolling(next))
  claim identical(
    result.x,
    edge.from.position.x
      + (edge.to.position.x - edge.from.position.x) * (roll.spot.fraction + part),
  )
  claim if is_in_range(edge)
      and 0.0 <= ball.time <= 30.0
      and is_across_from(ball.x, edge, roll.spot.fraction)
      and (if roll.is_forward { 0.0 <= part <= 1.001 } else { -1.001 <= part <= 0.0 }) {
    rolls_in_time(edge, roll.is_forward, ball, result)
  }

  to = edge.from.position.toward(edge.to.position, roll.spot.fraction + part)
  distance = part.abs() * edge.length
  (energy, turn) = match rub {
    :drag(drag) => (
      ball.energy.rolled(head_of(to.y), head_of(distance * drag), ball.kind),
      -roll.side * part * edge.length / radius,
    )
    :slide(slide) => {
      spin = head_for_speed(slide.end.rim * ball.kind.inertia.sqrt())
      (
        ball.energy.skidded(head_of(to.y), head_for_speed(slide.end.speed), spin),
        roll.rolling_sense() * slide.rim_distance / radius,
      )
    }
  }

  after = Ball { ..ball, x: to.x, energy, motion: :rolling(next) }

  // An edge is straight, so the ball's speed changes along it at a steady rate.
  mean_speed = max((ball.speed() + after.speed()) / 2.0, 1e-4)
  proof rounding.covers_its_part(
    edge.from.position.x, edge.to.position.x, edge.length, roll.spot.fraction, part, ball.x,
    ball.time, mean_speed,
  )
  Ball { ..after, time: ball.time + distance / mean_speed, angle: ball.angle + turn }
}

proof fn push_is_finite(edge: Edge, fraction: F64, speed: F64) {
  claim if is_in_range(edge) and 0.0 <= fraction <= 1.0 and 0.0 <= speed <= 50.0 {
    push_at(edge, edge.at(fraction), speed).abs() <= 1e20
  }
}
