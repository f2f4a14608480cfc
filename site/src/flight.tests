import ./energy { Kind }
import ./helpers { run_on }
import ./run { Run }

fn landing(outcome: Run) -> Ball {
  index =
    outcome.moments.find_last_where(ball => ball.motion is :flying(_)) else panic("it never flew")
  outcome.moments[index + 1]
}

// These tracks begin with a ramp that drops 30 cm in 40, and ends at x = 0.45 and y = 1. This gives
// the speed there, and the time that the ball takes from there to fall to a height.
fn fall_to(height: F64, kind: Kind) -> (F64, F64) {
  speed = (2.0 * gravity * 0.3 / (1.0 + kind.inertia)).sqrt()
  down = 0.6 * speed
  (speed, ((down * down + 2.0 * gravity * (1.0 - height)).sqrt() - down) / gravity)
}

test "a ball that misses the track follows a parabola to the floor, and keeps its spin" {
  kind = each(Kind.solid, Kind.hollow)
  (outcome, (speed, time)) = (run_on("A1-G9g-A40-B48", kind), fall_to(0.02, kind))
  expect outcome.ending() == :floored
  expect outcome.last().x.is_near(0.45 + 0.8 * speed * time, 0.002)
  expect outcome.last().rim_speed().is_near(speed, 1e-6) and outcome.last().energy.lost == 0
}

test "a ball lands on a level piece where the parabola meets it, and its spin speeds it up" {
  (outcome, (speed, time)) = (run_on("A1-G9g-Q12-Q40"), fall_to(0.5, :solid))
  expect landing(outcome).x.is_near(0.45 + 0.8 * speed * time, 0.002)
  expect landing(outcome).speed().is_near((5.0 * 0.8 + 2.0) / 7.0 * speed, 0.002)
  expect outcome.ending() == :finished
}

test "a ball that lands on a piece that runs back has its spin against it, and still turns round" {
  outcome = run_on("A1-G9g-M30-Y2")
  expect landing(outcome).motion is :rolling(Roll { is_forward: false, .. })
  expect outcome.ending() == :finished
}

test "a ball that hits the back of the track bounces off it" {
  outcome = run_on("A1-G9g-C13-S15")
  expect outcome.moments.all(ball => ball.x < 0.7)

  // It hits at x = 0.667, comes back at 0.126 m/s, and falls for another fifth of a second.
  expect outcome.ending() == :floored and outcome.last().x.is_near(0.642, 0.003)
}

test "a ball that barely reaches an open end drops off it once" {
  outcome = run_on("A1-B31g-A40-B48", resistance: 0.0325)
  expect outcome.ending() == :floored
  take_off =
    outcome.moments.find_where(ball => ball.motion is :flying(_)) else panic("it never flew")
  expect outcome.moments[take_off..].all(ball => ball.motion is not :rolling(_))
}

type Speed = Int where -8000 <= it <= 8000

// The ledger would refuse a gain, so this shows that it's never asked for one.
test "a skid never adds energy" (speed_mm: Speed, rim_mm: Speed, kind: Kind) {
  (speed, rim, inertia) = (F64(speed_mm) / 1000.0, F64(rim_mm) / 1000.0, kind.inertia)
  after = speed_after_skid(speed, rim, inertia)
  expect (1.0 + inertia) * after * after <= speed * speed + inertia * rim * rim + 1e-9
}
