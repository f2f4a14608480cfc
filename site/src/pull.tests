// An open track never pulls a ball. These work out the force from the ball's positions alone.
import ./ball { Ball }
import ./course { Course }
import ./energy { Kind, gravity }
import ./helpers { Trial, brackets, random_trials }
import ./layout { Surface }
import ./rails { rail_point }
import ./release
import ./vector { Vector }

// The force on the ball besides its weight, for each kilogram, by Newton's second law. This leaves
// out the part along its path. The bend and the speed are found apart, since a plain difference of
// velocities misses up to two fifths of the turning force on a ball that's a step from rest.
fn force(before: Ball, now: Ball, after: Ball) -> Vector {
  (behind, ahead) = (now.position() - before.position(), after.position() - now.position())
  (earlier, later) = (now.time - before.time, after.time - now.time)
  speed = (behind.length() / earlier * later + ahead.length() / later * earlier) / (earlier + later)
  turn = (ahead.direction() - behind.direction()) * (2.0 / (behind.length() + ahead.length()))
  turn * (speed * speed) + Vector { y: gravity }
}

fn expect_no_pull(trial: Trial) {
  (course, moments) = (trial.scene.course, trial.outcome.moments)
  for i in 2..moments.size {
    (before, now, after) = (moments[i - 2], moments[i - 1], moments[i])
    (:rolling(was), :rolling(roll), :rolling(next)) =
      (before.motion, now.motion, after.motion) else continue
    edge = course.edges[roll.spot.edge]

    // Three points only give a force if they're whole edges apart.
    is_whole = was.spot.fraction == next.spot.fraction and was.turns == next.turns
    if edge.is_tube or not is_whole { continue }

    // The rail can only push the ball away from itself. Heights are rounded to a nanometer, which
    // shows as a force where a track folds and its edges are a hundredth of their usual length.
    away = (now.position() - rail_point(course.at(roll.spot), edge.face)).direction()
    rounding = 2e-9 / ((now.time - before.time) * (after.time - now.time))
    expect force(before, now, after).dot(away) > -0.01 * gravity - rounding
  }
}

test "on any open track, a rolling ball moves as if it's pushed and never pulled" (
  seed: u64,
  kind: Kind,
  surface: Surface,
) {
  for trial in random_trials(seed, kind, surface) { expect_no_pull(trial) }
}

test "a ball that rolls into a fold isn't pulled on the way" {
  expect_no_pull(Trial(brackets("A37-Q5-G25"), :solid, :felt, 15))
}

test "a ball that's a step from rest in a tight bend isn't pulled" {
  for trial in random_trials(61917, :hollow, :polished) { expect_no_pull(trial) }
}

// Each of these crests is sharpest at a bracket, and the marks go from too fast for it to too slow.
test "a ball isn't pulled over a crest at a bracket, whatever its release" {
  track = brackets(each("C2-O7-T13-Q22-V32", "C46-O41t-T35t-Q26-V16", "A1-P10-N16-T22-V48"))
  for mark in 0..release.marks(Course(track)).size by 3 {
    expect_no_pull(Trial(track, :solid, :polished, mark))
  }
}
