// These follow a ball's spin through its run, and check each step against Newton's laws.
import ./ball { Ball, Flight, Roll }
import ./course { Course }
import ./energy { Kind, gravity, in_meters }
import ./helpers { Trial, brackets, random_trials }
import ./layout { Surface }
import ./run { Scene }
import ./vector { Vector }

// Here `rim` is the speed of a ball's surface round its center, counterclockwise. This follows it
// through a step along the track. The ledger says how fast it ends up, and the ball's picture has
// to have turned as it would if the spin went there steadily from where it was.
fn rim_after(before: Ball, after: Ball, rim: F64) -> F64 {
  (time, turned) = (after.time - before.time, (after.angle - before.angle) * 0.02)
  end = [after.rim_speed(), -after.rim_speed()].min_by(
    end => (((rim + end) / 2.0 * time - turned).abs(), (end - rim).abs())
  ) else 0.0
  expect ((rim + end) / 2.0 * time).is_near(turned, 1e-8 + 3e-4 * time)
  end
}

// A ball that doesn't slip turns counterclockwise if the wall that it's on is to its left. It goes
// on so, and pays the rolling resistance. One that slips is rubbed with 0.3 of the wall's push.
fn expect_rubs_on_its_wall(scene: Scene, before: Ball, after: Ball, rims: (F64, F64)) {
  :rolling(roll) = before.motion else return
  (edge, here) = (scene.course.edges[roll.spot.edge], scene.course.at(roll.spot))
  pressing = 9.81 * here.tangent.x + here.curvature * before.speed() * before.speed()
  if pressing.abs() < 1e-9 { return }
  side = if edge.is_tube { pressing / pressing.abs() } else { edge.face }
  slip = before.speed() + side * roll.way() * rims.0
  slip_after = after.speed() + side * roll.way() * rims.1
  (time, moved) = (after.time - before.time, before.position().distance_to(after.position()))

  // In a skid's last microseconds, its slip is too small to tell from rounding. And a ball with
  // under 10 nm of motion is at rest, whichever way that goes.
  if (slip.abs() < 3e-4 or before.energy.motion() < 10) and roll.skid is none {
    expect slip_after.abs() < 3e-4 or after.energy.motion() < 10
    expect in_meters(after.energy.lost - before.energy.lost)
      .is_near(scene.resistance * pressing.abs() / 9.81 * moved, 1e-8)
    return
  }

  rub = 0.3 * pressing.abs() * (slip / slip.abs())
  rise = roll.way() * (edge.to.position.y - edge.from.position.y) / edge.length
  expect (after.speed() - before.speed()).is_near((-9.81 * rise - rub) * time, 5e-4)
  expect (rims.1 - rims.0).is_near(-side * roll.way() * rub / before.kind.inertia * time, 5e-4)
  expect slip_after * (slip / slip.abs()) > -5e-4

  // The ledger rounds to a nanometer of head, so a speed or a spin near zero is up to 0.2 mm/s out.
  heat = rub * (slip + slip_after) / 2.0 * time / 9.81
  expect in_meters(after.energy.lost - before.energy.lost)
    .is_near(heat, 1e-8 + rub.abs() * 3e-4 * time / 9.81)
}

// A landing keeps the ball's angular momentum about the point that it touches. Being set back on
// the rail's surface can cost it a few millimeters of head. This gives the rim's speed afterward.
fn rim_after_landing(course: Course, before: Ball, flight: Flight, after: Ball, roll: Roll) -> F64 {
  (here, time, inertia) = (course.at(roll.spot), after.time - before.time, before.kind.inertia)
  arriving = flight.heading * before.speed() - Vector { y: gravity * time }
  sunk_to = before.position() + (arriving + flight.heading * before.speed()) * (time / 2.0)
  edge = course.edges[roll.spot.edge]
  is_wall_on_left = if edge.is_tube {
    here.tangent.cross(sunk_to - here.position) > 0.0
  } else {
    edge.face < 0.0
  }

  rim = flight.spin_sense * before.rim_speed() * (if is_wall_on_left { 1.0 } else { -1.0 })
  momentum = arriving.dot(here.tangent) + inertia * rim
  head = momentum * momentum / (1.0 + inertia) / (2.0 * gravity)
  expect head - 0.0035 <= in_meters(after.energy.motion()) <= head + 1e-4
  after.rim_speed() * roll.way() * (if is_wall_on_left { 1.0 } else { -1.0 })
}

fn expect_true_spin(trial: Trial) {
  (course, moments) = (trial.scene.course, trial.outcome.moments)
  var rim = 0.0
  for i in 1..moments.size {
    (before, after) = (moments[i - 1], moments[i])
    match (before.motion, after.motion) {
      (_, :flying(flight)) => expect (flight.spin_sense * after.rim_speed()).is_near(rim, 1e-9)
      (:flying(flight), :rolling(roll)) =>
        rim = rim_after_landing(course, before, flight, after, roll)
      (:rolling(_), :rolling(_)) => {
        end = rim_after(before, after, rim)
        expect_rubs_on_its_wall(trial.scene, before, after, (rim, end))
        rim = end
      }
      else => {}
    }
  }
}

test "on any track, a ball's spin changes only as the wall that it's on rolls it or rubs it" (
  seed: u64,
  kind: Kind,
  surface: Surface,
) {
  for trial in random_trials(seed, kind, surface) { expect_true_spin(trial) }
}

test "a ball that has all but gripped is still rubbed as a skidding one" {
  for trial in random_trials(16148000852711519142, :solid, :plastic) { expect_true_spin(trial) }
}

test "a ball that lands at the tip of a fold skids on the one wall that's there" {
  for trial in random_trials(1501, :hollow, :plastic) { expect_true_spin(trial) }
}

// In turn, a skid goes through a turn back, out onto open track, and off a jump. The last ball
// grips on a roof, and falls from it where the tube ends.
test "a ball keeps its spin wherever a skid takes it" {
  track = each("A34-X2t-B10", "A4t-I5-H7", "A2t-G7-M6g-R7-V14", "A16t-G2t-K10-C4")
  trial = Trial(brackets(track), :hollow, :plastic, 0)
  expect trial.outcome.moments.any(ball => ball.has_skidded())
  expect_true_spin(trial)
}

test "a ball that falls out of a tube keeps its own spin, though it has never changed walls" {
  trial = Trial(brackets("A4t-G3-J2-P7"), :hollow, :plastic, 0)
  expect not trial.outcome.moments.any(ball => ball.has_skidded())
  expect_true_spin(trial)
}
