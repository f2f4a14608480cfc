// How a ball skids along one straight edge, when its spin doesn't match its speed.
import ./energy { gravity }

// A wall rubs a skidding ball with this much of its push, whatever the surface.
const friction = 0.3

// Both speeds are along the way that the ball is going. `rim` is the speed at which its spin would
// roll it, so it's negative for backspin.
pub data Skid { speed: F64, rim: F64 }

// A step of a skid goes across its edge, unless the ball first stops, or grips and rolls again.
pub type Outcome = crosses | stops | grips

// `rim_distance` is how far the spin would have rolled the ball.
pub data Slide { outcome: Outcome, end: Skid, distance: F64, rim_distance: F64 }

// `rise` is the sine of the slope ahead, and `room` is how far it is to the end of the edge.
pub fn Skid.slide(self, inertia: F64, push: F64, rise: F64, room: F64) -> Slide {
  claim result.outcome == :crosses or result.distance < room

  slip = @speed - @rim
  rub = friction * push.abs() * (if slip < 0.0 { -1.0 } else { 1.0 })
  rates = Skid { speed: -gravity * rise - rub, rim: rub / inertia }
  closing = rates.rim - rates.speed
  to_grip = if slip == 0.0 {
    some(0.0)
  } else if slip * closing > 0.0 {
    slip / closing
  } else {
    none
  }

  to_stop = if rates.speed < 0.0 { some(@speed / -rates.speed) } else { none }
  grips_first = to_grip is some(grip) and (to_stop is not some(stop) or grip <= stop)
  if (if grips_first { to_grip } else { to_stop }) is some(time) {
    short = @after(time, rates, if grips_first { :grips } else { :stops })
    if short.distance < room { return short }
  }

  speed = max(@speed * @speed + 2.0 * rates.speed * room, 0.0).sqrt()
  @after(if room == 0.0 { 0.0 } else { 2.0 * room / (@speed + speed) }, rates, :crosses)
}

fn Skid.after(self, time: F64, rates: Skid, outcome: Outcome) -> Slide {
  end = Skid { speed: @speed + rates.speed * time, rim: @rim + rates.rim * time }
  Slide {
    outcome,
    end,
    distance: (@speed + end.speed) / 2.0 * time,
    rim_distance: (@rim + end.rim) / 2.0 * time,
  }
}

// The textbook's ball that's thrown along a floor with no spin rolls at 5/7 of its speed, after
// 12 v² / 49 μ g.
test "a ball with no spin skids as far as the textbook says" {
  slide = Skid { speed: 2.0, rim: 0.0 }.slide(0.4, gravity, 0.0, 5.0)
  expect slide.outcome == :grips and slide.end.rim.is_near(slide.end.speed, 1e-12)
  expect slide.end.speed.is_near(2.0 * 5.0 / 7.0, 1e-12)
  expect slide.distance.is_near(12.0 * 4.0 / (49.0 * 0.3 * gravity), 1e-12)
}

test "enough backspin stops a ball, and enough topspin sets one going uphill" {
  stopped = Skid { speed: 1.0, rim: -5.0 }.slide(0.4, gravity, 0.0, 5.0)
  expect stopped.outcome == :stops and stopped.end.rim.is_near(-2.5, 1e-12)
  driven = Skid { speed: 0.0, rim: 5.0 }.slide(0.4, gravity, 0.1, 0.004)
  expect driven.outcome == :crosses
  expect driven.end.speed.is_near((2.0 * 0.2 * gravity * 0.004).sqrt(), 1e-12)
}
