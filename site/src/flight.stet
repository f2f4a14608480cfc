// How a ball flies, and what happens when it comes down.
import ./ball { Ball, Flight, Roll, radius }
import ./course { Course, Spot, is_sound }
import ./energy { follows, gravity, head_for_speed, head_of }
import ./pace { flies_in_time, is_on_path, is_placed, is_under_way, is_unmoved }
import ./rails { Rails, Touch }
import ./rounding
import ./support { is_truly_told, passes_beside_loops, skids_by_the_walls }
import ./vector { Vector, is_heading }

// A step is short enough that a ball can't pass through a rail unnoticed.
const longest_step_time = 0.002
const longest_step = 0.003

// A ball keeps this much of its speed toward the back or the tip of a rail that it hits.
const bounciness = 0.35

// A touch that's gentler than this, in meters a second, is only a slow ball tipping over an end.
const gentlest_clip = 0.3

// A ball that comes down on a rail is at most a step and a graze inside it. One that's further than
// this from the track's path has hit a corner or a fold, where there's no room for it to land.
const landing_reach = 0.0035

// No free flight lasts this many seconds, so the ball has lodged on the back of the track.
const longest_flight = 3.0

// A step through the air follows the parabola, unless the flight is over or the parabola touches a
// rail. A touch takes no time, and moves the ball sideways by no more than its radius.
pub spec fn keeps_flying_pace(rails: Rails, before: Ball, after: Ball) -> Bool {
  opaque
  :flying(flight) = before.motion else return true
  free = coast(before, flight).0
  is_touch = rails.touch(before.position(), free.position(), flight.beside) is not none
    and identical(after.time, free.time)
    and free.x - 0.0201 <= after.x <= free.x + 0.0201
  (is_unmoved(before, after) and after.motion is :ended(_))
    or (flies_in_time(flight, before, free) and (identical(after, free) or is_touch))
}

pub fn step(course: Course, rails: Rails, ball: Ball, flight: Flight) -> Ball {
  proved require identical(ball.motion, :flying(flight))
  claim follows(ball.energy, result.energy)
  claim is_truly_told(course, ball, result)
  claim skids_by_the_walls(course, ball, result)
  claim passes_beside_loops(course, ball, result)
  claim if is_under_way(course, ball) { keeps_flying_pace(rails, ball, result) }
  claim if is_under_way(course, ball) { is_placed(course, result) and result.time >= ball.time }
  claim if is_under_way(course, ball) { ball.x - 0.03 <= result.x <= ball.x + 0.03 }

  if ball.position().y <= radius { return ball.ended(:floored) }
  if ball.time - flight.began > longest_flight { return ball.ended(:stranded) }

  prove ball.energy.height >= 20_000_000
  (after, onward) = coast(ball, flight)
  prove if is_under_way(course, ball) {
    is_heading(onward.heading) and after.x.abs() <= 2e4 and flies_in_time(flight, ball, after)
  }

  proof rounding.moves_add_up(ball.x, after.x)
  touch = rails.touch(ball.position(), after.position(), flight.beside) else return after
  if onward.heading.dot(touch.outward) >= 0.0 and not touch.is_deep() { return after }
  spot = touch.landing else return bounce(rails, ball, after, onward, touch)
  place = course.at(spot).position

  // To land, a ball has to be next to the path, and have the energy to rise to it.
  can_land = place.distance_to(after.position()) <= landing_reach
    and head_of(place.y) <= after.energy.total()
  if not can_land { return bounce(rails, ball, after, onward, touch) }

  proof rounding.is_at_spot(course, spot)
  proof vector.has_short_parts(after.position() - place)
  prove if is_under_way(course, ball) { after.x - 0.0201 <= place.x <= after.x + 0.0201 }
  land(course, after, onward, spot, touch.side)
}

// One step through the air, as if nothing were in the way.
fn coast(ball: Ball, flight: Flight) -> (Ball, Flight) {
  spec is_aloft = is_heading(flight.heading)
    and 0.0 <= ball.time <= 30.0
    and ball.x.abs() <= 1e4
    and ball.energy.height >= 20_000_000
  claim if is_aloft { flies_in_time(flight, ball, result.0) }
  claim if is_aloft {
    is_heading(result.1.heading)
      and ball.x - 0.005 <= result.0.x <= ball.x + 0.005
      and result.0.x.abs() <= 2e4
      and ball.time <= result.0.time
  }

  claim follows(ball.energy, result.0.energy) and identical(result.0.motion, :flying(result.1))
  claim identical(result.1, Flight { ..flight, heading: result.1.heading })

  time = longest_step / max(ball.speed(), longest_step / longest_step_time)
  velocity = flight.heading * ball.speed() - Vector { y: gravity * time }
  to = ball.position() + velocity * time + Vector { y: gravity * time * time / 2.0 }
  prove 0.0 <= ball.speed() <= 50.0 and 5e-5 <= time <= 0.00201 and ball.speed() * time <= 0.0031
  prove if is_aloft { velocity.x.abs() <= 60.0 and velocity.y.abs() <= 60.0 }
  onward = Flight { ..flight, heading: velocity.direction() }
  after = Ball {
    ..ball,
    time: ball.time + time,
    x: to.x,
    angle: ball.angle + flight.spin_sense * ball.rim_speed() * time / radius,
    energy: ball.energy.flown(head_of(to.y)),
    motion: :flying(onward),
  }

  proof if is_aloft {
    rounding.follows_parabola(flight.heading, ball, time, to, after.energy.height)
  }

  prove if is_aloft { (after.position().y - to.y).abs() <= 2e-9 }
  (after, onward)
}

// A flexible track soaks up the speed into it. The ball then skids until its spin matches its
// speed, which keeps its angular momentum about the point of contact.
pub fn speed_after_skid(speed: F64, rim_speed: F64, inertia: F64) -> F64 {
  (speed + inertia * rim_speed) / (1.0 + inertia)
}

fn land(course: Course, ball: Ball, flight: Flight, spot: Spot, side: F64) -> Ball {
  claim follows(ball.energy, result.energy)
  claim result.motion is :rolling(now)
    and now.skid is none
    and now.spot.edge == spot.edge
    and now.has_skidded == flight.has_skidded
  claim identical(result.time, ball.time) and identical(result.x, course.at(spot).position.x)
  claim if is_sound(course) and 0.0 <= spot.fraction <= 1.0 { is_on_path(course, result) }

  proof rounding.is_at_spot(course, spot)
  (here, inertia) = (course.at(spot), ball.kind.inertia)
  along = flight.heading.dot(here.tangent) * ball.speed()
  rim_along = -side * flight.spin_sense * ball.rim_speed()
  speed = speed_after_skid(along, rim_along, inertia)
  kept = head_for_speed(speed * (1.0 + inertia).sqrt())
  height = head_of(here.position.y)
  toll = max(ball.energy.total() - height - kept, 0)
  Ball {
    ..ball,
    x: here.position.x,
    energy: ball.energy.rolled(height, toll, ball.kind),
    motion: :rolling(Roll {
      spot,
      is_forward: speed >= 0.0,
      side,
      has_skidded: flight.has_skidded,
    }),
  }
}

// Between two rails that are too close for it, a ball that's lifted clear of one is pushed into the
// other. Then it bounces from where it was before the step.
fn bounce(rails: Rails, before: Ball, after: Ball, flight: Flight, touch: Touch) -> Ball {
  proved require follows(before.energy, after.energy)
  claim follows(before.energy, result.energy) and identical(result.time, after.time)
  claim result.motion is :flying(now)
    and now.is_from_end == flight.is_from_end
    and (now.has_clipped or not flight.has_clipped)
    and now.has_skidded == flight.has_skidded
    and identical(now.spin_sense, flight.spin_sense)
    and now.beside == flight.beside
  claim if is_heading(flight.heading)
      and is_heading(touch.outward)
      and 0.0 < touch.depth <= 0.02
      and before.x.abs() <= 1e4
      and before.x - 0.005 <= after.x <= before.x + 0.005 {
    result.motion is :flying(now)
      and is_heading(now.heading)
      and after.x - 0.0201 <= result.x <= after.x + 0.0201
  }

  lifted = knock(after, flight, touch)
  other = rails.touch(before.position(), lifted.position(), flight.beside) else return lifted
  if not other.is_deep() { return lifted }
  knock(Ball { ..before, time: after.time }, flight, Touch { ..touch, depth: 0.0 })
}

// The ball is lifted clear before it's slowed. Otherwise a slow one couldn't pay for the lift, and
// would sink through the rail.
fn knock(ball: Ball, flight: Flight, touch: Touch) -> Ball {
  spec closing = -(
    flight.heading.x * ball.speed() * touch.outward.x
      + flight.heading.y * ball.speed() * touch.outward.y
  )
  claim result.motion is :flying(after)
    and after.has_clipped == (flight.has_clipped or closing > 0.3)
  claim result.motion is :flying(after)
    and after.is_from_end == flight.is_from_end
    and after.has_skidded == flight.has_skidded
    and identical(after.spin_sense, flight.spin_sense)
    and after.beside == flight.beside
  claim follows(ball.energy, result.energy) and identical(result.time, ball.time)
  claim if is_heading(flight.heading)
      and is_heading(touch.outward)
      and 0.0 <= touch.depth <= 0.02
      and ball.x.abs() <= 2e4 {
    result.motion is :flying(after)
      and is_heading(after.heading)
      and ball.x - 0.0201 <= result.x <= ball.x + 0.0201
      and (touch.depth > 0.0 or result.x == ball.x)
  }

  velocity = flight.heading * ball.speed()
  impact = -velocity.dot(touch.outward)
  rebound = velocity + touch.outward * ((1.0 + bounciness) * impact)
  prove if is_heading(flight.heading) and is_heading(touch.outward) {
    rebound.x.abs() <= 1e3 and rebound.y.abs() <= 1e3
  }

  has_clipped = flight.has_clipped or impact > gentlest_clip
  clear = ball.position() + touch.outward * touch.depth
  Ball {
    ..ball,
    x: clear.x,
    energy: ball.energy.flown(head_of(clear.y)).slowed(head_for_speed(rebound.length())),
    motion: :flying(Flight { ..flight, heading: rebound.direction(), has_clipped }),
  }
}
