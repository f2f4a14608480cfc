// These judge a run's pace from outside, by where the ball is and when.
import ./energy { Kind, gravity }
import ./helpers { Trial, brackets, is_free_fall, is_near_rail, random_trials, wild_track }
import ./layout { Surface }
import ./release

// This judges where the ball is and when, which is what the page draws.
fn expect_fair_motion(trial: Trial) {
  outcome = trial.outcome
  top = outcome.moments[0].position().y
  for i in 1..outcome.moments.size {
    (before, after) = (outcome.moments[i - 1], outcome.moments[i])
    moved = before.position().distance_to(after.position())
    fastest = (2.0 * gravity * (top - min(before.position().y, after.position().y))).sqrt()

    // Only a touch takes a flying ball off its parabola. It sets the ball back on the rail's
    // surface, from up to a step inside it.
    is_touch =
      before.motion is :flying(_) and after.time > before.time and not is_free_fall(before, after)
    expect not is_touch or is_near_rail(trial.scene.course, after.position(), 0.0205)
    expect after.position().y <= top and after.time >= before.time and moved < 0.012
    expect moved <= fastest * (after.time - before.time) + (if is_touch { 0.004 } else { 1e-6 })
  }
}

test "on any track, a ball moves without a jump, and no faster than its drop allows" (
  seed: u64,
  kind: Kind,
  surface: Surface,
) {
  for trial in random_trials(seed, kind, surface) { expect_fair_motion(trial) }
}

test "a ball that hits the back of a kinked tube isn't taken inside it" {
  expect_fair_motion(Trial(wild_track(4442716886222448640), :solid, :plastic, 0))
}

test "a slow ball that grazes a tip is lifted clear, though that loses it nothing" {
  for trial in random_trials(2052565893306646848, :solid, :plastic) { expect_fair_motion(trial) }
}

// A rolling ball covers what its speed says, no more and no less, and spins to match unless it
// skids.
fn expect_true_pace(trial: Trial) {
  (course, moments) = (trial.scene.course, trial.outcome.moments)
  for i in 1..moments.size {
    (before, after) = (moments[i - 1], moments[i])
    (:rolling(was), :rolling(roll)) = (before.motion, after.motion) else continue
    moved = before.position().distance_to(after.position())
    expect after.position().distance_to(course.at(roll.spot).position) < 1e-8
    if roll.skid is none { expect after.rim_speed().is_near(after.speed(), 3e-4) }
    if was.skid is none and was.side == roll.side {
      expect ((after.angle - before.angle).abs() * 0.02).is_near(moved, 1e-8)
    }

    // A few micrometers from rest gain a ball only a nanometer or two, too little to give a speed.
    speed = (before.speed() + after.speed()) / 2.0
    expect moved.is_near(speed * (after.time - before.time), if speed < 1e-4 { 3e-5 } else { 1e-8 })
  }
}

test "on any track, a rolling ball is on its path, and its clock agrees with its speed" (
  seed: u64,
  kind: Kind,
  surface: Surface,
) {
  for trial in random_trials(seed, kind, surface) { expect_true_pace(trial) }
}

// Felt holds a ball back by a twentieth of its push, which is just what these slopes give it.
test "a ball doesn't creep down a slope that only balances its rolling loss" {
  kind = each(Kind.solid, Kind.hollow)
  track = brackets(each("M1-N21", "A1-C41", "M21-N1", "A48-B28g-N47-K3-T24-R31"))
  for mark in 0..release.marks(Course(track)).size {
    trial = Trial(track, kind, :felt, mark)
    expect trial.outcome.ending() == :stalled and trial.outcome.last().time == 0.0
    expect_true_pace(trial)
  }
}

test "a ball starts on the next steepest slope that holes allow" {
  expect Trial(brackets("M1-N20"), :hollow, :felt, 0).outcome.ending() == :finished
}

// Each is let go where its track crosses itself, and already overlaps the other part by a little.
test "a ball doesn't land on a rail that's higher than it can reach" {
  (text, mark) = each(("A45-N47-X27t-S42-R30-V1", 179), ("A39-M43-N3t-S41g-C36-O38", 125))
  trial = Trial(brackets(text), :solid, :felt, mark)
  expect_true_pace(trial)
  expect_fair_motion(trial)
  expect trial.outcome.ending() is not none
}

test "a ball that hits the tip of a fold isn't taken inside it" {
  expect_fair_motion(
    Trial(brackets("A1-E8t-L11-O20-S19-X23-Z26-Z29g-Z34-Z33t-Z38"), :solid, :felt, 142)
  )
}

test "a ball that hits a corner of the rail isn't moved along it" {
  for trial in random_trials(each(65467, 88945), :hollow, :plastic) { expect_fair_motion(trial) }
}
