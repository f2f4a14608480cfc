// How a ball flies, and what happens when it comes down.
import ./ball { Ball, Flight, Roll, radius }
import ./course { Course, Spot }
import ./energy { follows, gravity, head_for_speed, head_of }
import ./rails { Rails, Touch }
import ./support { is_truly_told }
import ./vector { Vector }

// A step is short enough that a ball can't pass through a rail unnoticed.
const longest_step_time = 0.002
const longest_step = 0.003

// A ball keeps this much of its speed toward the back or the tip of a rail that it hits.
const bounciness = 0.35

// A touch that's gentler than this, in meters a second, is only a slow ball tipping over an end.
const gentlest_clip = 0.3

// A ball that comes down on a rail is at most a step and a graze inside it. One that's further than
// this from the track's path has hit a corner or a fold, where there's no room for it to land.
const landing_reach = 0.0035

// No free flight lasts this many seconds, so the ball has lodged on the back of the track.
const longest_flight = 3.0

pub fn step(course: Course, rails: Rails, ball: Ball, flight: Flight) -> Ball {
  proved require identical(ball.motion, :flying(flight))
  claim follows(ball.energy, result.energy)
  claim is_truly_told(course, ball, result)

  if ball.position().y <= radius { return ball.ended(:floored) }
  if ball.time - flight.began > longest_flight { return ball.ended(:stranded) }

  time = longest_step / max(ball.speed(), longest_step / longest_step_time)
  velocity = flight.heading * ball.speed() - Vector { y: gravity * time }
  to = ball.position() + velocity * time + Vector { y: gravity * time * time / 2.0 }
  onward = Flight { ..flight, heading: velocity.direction() }
  after = Ball {
    ..ball,
    time: ball.time + time,
    x: to.x,
    angle: ball.angle + flight.spin_sense * ball.rim_speed() * time / radius,
    energy: ball.energy.flown(head_of(to.y)),
    motion: :flying(onward),
  }

  touch = rails.touch(ball.position(), after.position()) else return after
  if velocity.dot(touch.outward) >= 0.0 { return after }
  spot = touch.landing else return knock(after, onward, touch)
  place = course.at(spot).position
  if not (place.distance_to(after.position()) <= landing_reach) {
    return knock(after, onward, touch)
  }

  // A ball that can't rise to a rail's face didn't come down on it, and is passing beside it.
  if head_of(place.y) > after.energy.total() { return after }
  land(course, after, onward, spot)
}

// A flexible track soaks up the speed into it. The ball then skids until its spin matches its
// speed, which keeps its angular momentum about the point of contact.
pub fn speed_after_skid(speed: F64, rim_speed: F64, inertia: F64) -> F64 {
  (speed + inertia * rim_speed) / (1.0 + inertia)
}

fn land(course: Course, ball: Ball, flight: Flight, spot: Spot) -> Ball {
  (here, inertia) = (course.at(spot), ball.kind.inertia)
  along = flight.heading.dot(here.tangent) * ball.speed()
  rim_along = -course.edges[spot.edge].face * flight.spin_sense * ball.rim_speed()
  speed = speed_after_skid(along, rim_along, inertia)
  kept = head_for_speed(speed * (1.0 + inertia).sqrt())
  height = head_of(here.position.y)
  toll = max(ball.energy.total() - height - kept, 0)
  Ball {
    ..ball,
    x: here.position.x,
    energy: ball.energy.rolled(height, toll, ball.kind),
    motion: :rolling(Roll { spot, is_forward: speed >= 0.0 }),
  }
}

// The ball is lifted clear before it's slowed. Otherwise a slow one couldn't pay for the lift, and
// would sink through the rail.
fn knock(ball: Ball, flight: Flight, touch: Touch) -> Ball {
  spec closing = -(
    flight.heading.x * ball.speed() * touch.outward.x
      + flight.heading.y * ball.speed() * touch.outward.y
  )
  claim result.motion is :flying(after)
    and after.has_clipped == (flight.has_clipped or closing > 0.3)

  velocity = flight.heading * ball.speed()
  impact = -velocity.dot(touch.outward)
  rebound = velocity + touch.outward * ((1.0 + bounciness) * impact)
  has_clipped = flight.has_clipped or impact > gentlest_clip
  clear = ball.position() + touch.outward * touch.depth
  Ball {
    ..ball,
    x: clear.x,
    energy: ball.energy.flown(head_of(clear.y)).slowed(head_for_speed(rebound.length())),
    motion: :flying(Flight { ..flight, heading: rebound.direction(), has_clipped }),
  }
}
