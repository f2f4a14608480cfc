// These judge a run from outside, on random tracks, by where the ball is and when.
import random
import ./ball { Ball, Flight, Roll }
import ./course { Course, Spot }
import ./energy { Kind, gravity, in_meters }
import ./helpers { Trial, brackets, random_trials, wild_track, with_spans }
import ./layout { Surface }
import ./pegboard { Hole, hole_at }
import ./rails { has_rail, rail_point }
import ./release
import ./run { Scene }
import ./track { Bracket, Span }
import ./vector { Vector }

// Whether a step through the air is just what gravity would make of it.
fn is_free_fall(before: Ball, after: Ball) -> Bool {
  (:flying(was), :flying(now)) = (before.motion, after.motion) else return false
  (time, start) = (after.time - before.time, was.heading * before.speed())
  end = start - Vector { y: 9.81 * time }
  after.position().distance_to(before.position() + (start + end) * (time / 2.0)) < 1e-8
    and (now.heading * after.speed()).distance_to(end) < 2e-4
    and after.rim_speed() == before.rim_speed()
}

// This tries every rail, so that it doesn't depend on how the code finds a touch.
fn is_near_rail(course: Course, point: Vector, reach: F64) -> Bool {
  course.edges.any(edge => {
    [1.0, -1.0].any(side => {
      (from, to) = (rail_point(edge.from, side), rail_point(edge.to, side))
      part = (point - from).dot(to - from) / max((to - from).dot(to - from), 1e-18)
      has_rail(edge, side) and point.distance_to(from.toward(to, part.clamp(0.0, 1.0))) < reach
    })
  })
}

// This judges where the ball is and when, which is what the page draws.
fn expect_fair_motion(trial: Trial) {
  outcome = trial.outcome
  top = outcome.moments[0].position().y
  for i in 1..outcome.moments.size {
    (before, after) = (outcome.moments[i - 1], outcome.moments[i])
    moved = before.position().distance_to(after.position())
    fastest = (2.0 * gravity * (top - min(before.position().y, after.position().y))).sqrt()

    // Only a touch takes a flying ball off its parabola. It sets the ball back on the rail's
    // surface, from up to a step inside it.
    is_touch =
      before.motion is :flying(_) and after.time > before.time and not is_free_fall(before, after)
    expect not is_touch or is_near_rail(trial.scene.course, after.position(), 0.0205)
    expect after.position().y <= top and after.time >= before.time and moved < 0.012
    expect moved <= fastest * (after.time - before.time) + (if is_touch { 0.004 } else { 1e-6 })
  }
}

test "on any track, a ball moves without a jump, and no faster than its drop allows" (
  seed: u64,
  kind: Kind,
  surface: Surface,
) {
  for trial in random_trials(seed, kind, surface) { expect_fair_motion(trial) }
}

test "a ball that hits the back of a kinked tube isn't taken inside it" {
  expect_fair_motion(Trial(wild_track(4442716886222448640), :solid, :plastic, 0))
}

test "a slow ball that grazes a tip is lifted clear, though that loses it nothing" {
  for trial in random_trials(2052565893306646848, :solid, :plastic) { expect_fair_motion(trial) }
}

// A rolling ball covers what its speed says, no more and no less, and spins to match unless it
// skids.
fn expect_true_pace(trial: Trial) {
  (course, moments) = (trial.scene.course, trial.outcome.moments)
  for i in 1..moments.size {
    (before, after) = (moments[i - 1], moments[i])
    (:rolling(was), :rolling(roll)) = (before.motion, after.motion) else continue
    moved = before.position().distance_to(after.position())
    expect after.position().distance_to(course.at(roll.spot).position) < 1e-8
    if roll.skid is none { expect after.rim_speed().is_near(after.speed(), 3e-4) }
    if was.skid is none and was.side == roll.side {
      expect ((after.angle - before.angle).abs() * 0.02).is_near(moved, 1e-8)
    }

    // A few micrometers from rest gain a ball only a nanometer or two, too little to give a speed.
    speed = (before.speed() + after.speed()) / 2.0
    expect moved.is_near(speed * (after.time - before.time), if speed < 1e-4 { 3e-5 } else { 1e-8 })
  }
}

test "on any track, a rolling ball is on its path, and its clock agrees with its speed" (
  seed: u64,
  kind: Kind,
  surface: Surface,
) {
  for trial in random_trials(seed, kind, surface) { expect_true_pace(trial) }
}

// Felt holds a ball back by a twentieth of its push, which is just what these slopes give it.
test "a ball doesn't creep down a slope that only balances its rolling loss" {
  kind = each(Kind.solid, Kind.hollow)
  track = brackets(each("M1-N21", "A1-C41", "M21-N1", "A48-B28g-N47-K3-T24-R31"))
  for mark in 0..release.marks(Course(track)).size {
    trial = Trial(track, kind, :felt, mark)
    expect trial.outcome.ending() == :stalled and trial.outcome.last().time == 0.0
    expect_true_pace(trial)
  }
}

test "a ball starts on the next steepest slope that holes allow" {
  expect Trial(brackets("M1-N20"), :hollow, :felt, 0).outcome.ending() == :finished
}

// Each is let go where its track crosses itself, and already overlaps the other part by a little.
test "a ball doesn't land on a rail that's higher than it can reach" {
  (text, mark) = each(("A45-N47-X27t-S42-R30-V1", 179), ("A39-M43-N3t-S41g-C36-O38", 125))
  trial = Trial(brackets(text), :solid, :felt, mark)
  expect_true_pace(trial)
  expect_fair_motion(trial)
  expect trial.outcome.ending() is not none
}

test "a ball that hits the tip of a fold isn't taken inside it" {
  expect_fair_motion(
    Trial(brackets("A1-E8t-L11-O20-S19-X23-Z26-Z29g-Z34-Z33t-Z38"), :solid, :felt, 142)
  )
}

test "a ball that hits a corner of the rail isn't moved along it" {
  for trial in random_trials(each(65467, 88945), :hollow, :plastic) { expect_fair_motion(trial) }
}

// The force on the ball besides its weight, for each kilogram, by Newton's second law. This leaves
// out the part along its path. The bend and the speed are found apart, since a plain difference of
// velocities misses up to two fifths of the turning force on a ball that's a step from rest.
fn force(before: Ball, now: Ball, after: Ball) -> Vector {
  (behind, ahead) = (now.position() - before.position(), after.position() - now.position())
  (earlier, later) = (now.time - before.time, after.time - now.time)
  speed = (behind.length() / earlier * later + ahead.length() / later * earlier) / (earlier + later)
  turn = (ahead.direction() - behind.direction()) * (2.0 / (behind.length() + ahead.length()))
  turn * (speed * speed) + Vector { y: gravity }
}

fn expect_no_pull(trial: Trial) {
  (course, moments) = (trial.scene.course, trial.outcome.moments)
  for i in 2..moments.size {
    (before, now, after) = (moments[i - 2], moments[i - 1], moments[i])
    (:rolling(was), :rolling(roll), :rolling(next)) =
      (before.motion, now.motion, after.motion) else continue
    edge = course.edges[roll.spot.edge]

    // Three points only give a force if they're whole edges apart.
    is_whole = was.spot.fraction == next.spot.fraction and was.turns == next.turns
    if edge.is_tube or not is_whole { continue }

    // The rail can only push the ball away from itself. Heights are rounded to a nanometer, which
    // shows as a force where a track folds and its edges are a hundredth of their usual length.
    away = (now.position() - rail_point(course.at(roll.spot), edge.face)).direction()
    rounding = 2e-9 / ((now.time - before.time) * (after.time - now.time))
    expect force(before, now, after).dot(away) > -0.01 * gravity - rounding
  }
}

test "on any open track, a rolling ball moves as if it's pushed and never pulled" (
  seed: u64,
  kind: Kind,
  surface: Surface,
) {
  for trial in random_trials(seed, kind, surface) { expect_no_pull(trial) }
}

test "a ball that rolls into a fold isn't pulled on the way" {
  expect_no_pull(Trial(brackets("A37-Q5-G25"), :solid, :felt, 15))
}

test "a ball that's a step from rest in a tight bend isn't pulled" {
  for trial in random_trials(61917, :hollow, :polished) { expect_no_pull(trial) }
}

// Each of these crests is sharpest at a bracket, and the marks go from too fast for it to too slow.
test "a ball isn't pulled over a crest at a bracket, whatever its release" {
  track = brackets(each("C2-O7-T13-Q22-V32", "C46-O41t-T35t-Q26-V16", "A1-P10-N16-T22-V48"))
  for mark in 0..release.marks(Course(track)).size by 3 {
    expect_no_pull(Trial(track, :solid, :polished, mark))
  }
}

// Here `rim` is the speed of a ball's surface round its center, counterclockwise. This follows it
// through a step along the track. The ledger says how fast it ends up, and the ball's picture has
// to have turned as it would if the spin went there steadily from where it was.
fn rim_after(before: Ball, after: Ball, rim: F64) -> F64 {
  (time, turned) = (after.time - before.time, (after.angle - before.angle) * 0.02)
  end = [after.rim_speed(), -after.rim_speed()].min_by(
    end => (((rim + end) / 2.0 * time - turned).abs(), (end - rim).abs())
  ) else 0.0
  expect ((rim + end) / 2.0 * time).is_near(turned, 1e-8 + 3e-4 * time)
  end
}

// A ball that doesn't slip turns counterclockwise if the wall that it's on is to its left. It goes
// on so, and pays the rolling resistance. One that slips is rubbed with 0.3 of the wall's push.
fn expect_rubs_on_its_wall(scene: Scene, before: Ball, after: Ball, rims: (F64, F64)) {
  :rolling(roll) = before.motion else return
  (edge, here) = (scene.course.edges[roll.spot.edge], scene.course.at(roll.spot))
  pressing = 9.81 * here.tangent.x + here.curvature * before.speed() * before.speed()
  if pressing.abs() < 1e-9 { return }
  side = if edge.is_tube { pressing / pressing.abs() } else { edge.face }
  slip = before.speed() + side * roll.way() * rims.0
  slip_after = after.speed() + side * roll.way() * rims.1
  (time, moved) = (after.time - before.time, before.position().distance_to(after.position()))

  // In a skid's last microseconds, its slip is too small to tell from rounding. And a ball with
  // under 10 nm of motion is at rest, whichever way that goes.
  if (slip.abs() < 3e-4 or before.energy.motion() < 10) and roll.skid is none {
    expect slip_after.abs() < 3e-4 or after.energy.motion() < 10
    expect in_meters(after.energy.lost - before.energy.lost)
      .is_near(scene.resistance * pressing.abs() / 9.81 * moved, 1e-8)
    return
  }

  rub = 0.3 * pressing.abs() * (slip / slip.abs())
  rise = roll.way() * (edge.to.position.y - edge.from.position.y) / edge.length
  expect (after.speed() - before.speed()).is_near((-9.81 * rise - rub) * time, 5e-4)
  expect (rims.1 - rims.0).is_near(-side * roll.way() * rub / before.kind.inertia * time, 5e-4)
  expect slip_after * (slip / slip.abs()) > -5e-4

  // The ledger rounds to a nanometer of head, so a speed or a spin near zero is up to 0.2 mm/s out.
  heat = rub * (slip + slip_after) / 2.0 * time / 9.81
  expect in_meters(after.energy.lost - before.energy.lost)
    .is_near(heat, 1e-8 + rub.abs() * 3e-4 * time / 9.81)
}

// A landing keeps the ball's angular momentum about the point that it touches. Being set back on
// the rail's surface can cost it a few millimeters of head. This gives the rim's speed afterward.
fn rim_after_landing(course: Course, before: Ball, flight: Flight, after: Ball, roll: Roll) -> F64 {
  (here, time, inertia) = (course.at(roll.spot), after.time - before.time, before.kind.inertia)
  arriving = flight.heading * before.speed() - Vector { y: gravity * time }
  sunk_to = before.position() + (arriving + flight.heading * before.speed()) * (time / 2.0)
  edge = course.edges[roll.spot.edge]
  is_wall_on_left = if edge.is_tube {
    here.tangent.cross(sunk_to - here.position) > 0.0
  } else {
    edge.face < 0.0
  }

  rim = flight.spin_sense * before.rim_speed() * (if is_wall_on_left { 1.0 } else { -1.0 })
  momentum = arriving.dot(here.tangent) + inertia * rim
  head = momentum * momentum / (1.0 + inertia) / (2.0 * gravity)
  expect head - 0.0035 <= in_meters(after.energy.motion()) <= head + 1e-4
  after.rim_speed() * roll.way() * (if is_wall_on_left { 1.0 } else { -1.0 })
}

fn expect_true_spin(trial: Trial) {
  (course, moments) = (trial.scene.course, trial.outcome.moments)
  var rim = 0.0
  for i in 1..moments.size {
    (before, after) = (moments[i - 1], moments[i])
    match (before.motion, after.motion) {
      (_, :flying(flight)) => expect (flight.spin_sense * after.rim_speed()).is_near(rim, 1e-9)
      (:flying(flight), :rolling(roll)) =>
        rim = rim_after_landing(course, before, flight, after, roll)
      (:rolling(_), :rolling(_)) => {
        end = rim_after(before, after, rim)
        expect_rubs_on_its_wall(trial.scene, before, after, (rim, end))
        rim = end
      }
      else => {}
    }
  }
}

test "on any track, a ball's spin changes only as the wall that it's on rolls it or rubs it" (
  seed: u64,
  kind: Kind,
  surface: Surface,
) {
  for trial in random_trials(seed, kind, surface) { expect_true_spin(trial) }
}

test "a ball that has all but gripped is still rubbed as a skidding one" {
  for trial in random_trials(16148000852711519142, :solid, :plastic) { expect_true_spin(trial) }
}

test "a ball that lands at the tip of a fold skids on the one wall that's there" {
  for trial in random_trials(1501, :hollow, :plastic) { expect_true_spin(trial) }
}

fn crosses(a: Vector, b: Vector, c: Vector, d: Vector) -> Bool {
  (b - a).cross(c - a) * (b - a).cross(d - a) < 0.0
    and (d - c).cross(a - c) * (d - c).cross(b - c) < 0.0
}

fn expect_no_passing_through(from: Hole, to: Hole, is_tube: Bool) {
  // The piece is kept clear of the ramp, so that it doesn't count as standing beside it.
  (start, end) = (Hole { ..from, row: max(from.row, 9) }, Hole { ..to, row: max(to.row, 9) })
  if start == end { return }
  piece = [
    Bracket { hole: start, onward: if is_tube { :tube } else { :open } },
    Bracket { hole: end },
  ]
  course = Course(brackets("A1-E9-E14g") + piece)
  edge = course.edges.last() else panic("there's no track")
  moments = run.release(Scene(course, 0.015), :solid, Spot {}).moments
  for side in [1.0, -1.0].filter(side => has_rail(edge, side)) {
    tip = rail_point(edge.to, side)
    other_tip = tip + start.position() - end.position()
    for i in 1..moments.size {
      expect not crosses(moments[i - 1].position(), moments[i].position(), tip, other_tip)
    }
  }
}

test "a ball that's thrown at a lone piece of track never passes through it" (
  from: Hole,
  to: Hole,
  is_tube: Bool,
) {
  expect_no_passing_through(from, to, is_tube)
}

test "a ball that slides to a stop on top of a tube doesn't sink into it" {
  expect_no_passing_through(Hole { column: 1, row: 12 }, Hole { column: 44, row: 9 }, true)
}

// A ball that takes off clear of every rail isn't passing beside any, so they're all solid to it.
fn expect_solid_rails(trial: Trial) {
  (course, moments) = (trial.scene.course, trial.outcome.moments)
  var is_clear = false
  for i in 1..moments.size {
    if moments[i].motion is not :flying(_) { continue }
    if moments[i - 1].motion is :rolling(_) {
      is_clear = not is_near_rail(course, moments[i].position(), 0.0198)
    }

    // A ball that's on its way through is deep in the rail for ten steps or more.
    if is_clear and i % 5 == 0 {
      expect not is_near_rail(course, moments[i].position(), 0.016)
    }
  }
}

// A short ramp, and a second piece that runs past its end in any direction.
fn crowded_track(seed: u64) -> List<Bracket>? {
  var rng = random.new(seed)
  (right, down) = (rng.below(7) - 3, rng.below(7) - 3)
  end = Hole { column: 20, row: 18 }
  near = try end.shifted(rng.below(3), rng.below(3) - 1)
  onward: Span = if rng.below(2) == 0 { :tube } else { :open }
  track: List<Bracket> = [
    Bracket { hole: try end.shifted(-1 - rng.below(5), -1 - rng.below(5)) },
    Bracket { hole: end, onward: :gap },
    Bracket { hole: try near.shifted(-right, -down), onward },
    Bracket { hole: try near.shifted(right, down + 1) },
  ]
  if Set.of(track.map(bracket => bracket.hole)).size == 4 { track } else { none }
}

test "however crowded its pieces are, a ball that takes off clear of them goes through none" (
  seed: u64,
  kind: Kind,
) {
  expect_solid_rails(Trial(crowded_track(seed) else return, kind, :plastic, 0))
}

test "a slow ball doesn't creep into a tight wedge, or sink through a face that it can't rise to" {
  track = brackets(each("P15-R20g-R23t-U17", "P15-R20g-P24t-S20"))
  expect_solid_rails(Trial(track, :hollow, :plastic, 0))
}

// In turn, a skid goes through a turn back, out onto open track, and off a jump. The last ball
// grips on a roof, and falls from it where the tube ends.
test "a ball keeps its spin wherever a skid takes it" {
  track = each("A34-X2t-B10", "A4t-I5-H7", "A2t-G7-M6g-R7-V14", "A16t-G2t-K10-C4")
  trial = Trial(brackets(track), :hollow, :plastic, 0)
  expect trial.outcome.moments.any(ball => ball.has_skidded())
  expect_true_spin(trial)
}

test "a ball that falls out of a tube keeps its own spin, though it has never changed walls" {
  trial = Trial(brackets("A4t-G3-J2-P7"), :hollow, :plastic, 0)
  expect not trial.outcome.moments.any(ball => ball.has_skidded())
  expect_true_spin(trial)
}

// A drop and then one loop or two, all roughly hung, with tubes and gaps here and there.
fn looping_track(seed: u64) -> List<Bracket>? {
  var rng = random.new(seed), places: List<(Int, Int)> = [(2, 2 + rng.below(9)), (6, 14)]
  for middle in [16, 32][..1 + rng.below(2)] {
    places.extend([(middle - 4, 21), (middle + 1, 21), (middle + 4, 19), (middle, 15)])
    places.extend([(middle - 4, 19), (middle + 1, 21), (middle + 7, 23)])
  }

  is_leftward = rng.below(2) == 0
  var track = List<Bracket>()
  for (column, row) in places + [(46, 23)] {
    across = column + rng.below(3) - 1
    hole = try hole_at(if is_leftward { 49 - across } else { across }, row + rng.below(3) - 1)
    if track.all(bracket => bracket.hole != hole) { track.push(Bracket { hole }) }
  }

  with_spans(track, () => {
    pick = rng.below(20)
    if pick == 0 { :gap } else if pick < 5 { :tube } else { :open }
  })
}

// Whether a piece's holes turn forward again downward at this one, having last turned back upward.
fn ends_a_top(piece: [Bracket], at: Int) -> Bool {
  if not (0 < at < piece.size - 1) { return false }
  steps = List.filled_by(piece.size - 1, index => {
    (from, to) = (piece[index].hole, piece[index + 1].hole)
    Vector { x: F64(to.column - from.column), y: F64(from.row - to.row) }
  })

  way = steps[at].x
  back = 1 + (steps[..at].find_last_where(step => step.x * way > 0.0) else return false)
  back < at and [back, at].all(turn => steps[turn - 1].cross(steps[turn]) * way > 0.0)
}

// The track, less whatever README.md says that a ball passes beside when it takes off like this.
fn solid_part(track: [Bracket], course: Course, roll: Roll) -> Course {
  if not roll.is_forward { return course }
  on = course.edges[roll.spot.edge].bracket
  first = 1 + (track[..on].find_last_where(bracket => bracket.onward == :gap) else -1)
  last = on + (track[on..].find_where(bracket => bracket.onward == :gap) else track.size - 1 - on)
  is_at_next = course.at(roll.spot).position.distance_to(track[on + 1].hole.position()) < 1e-9
  for end in reverse first..=(if is_at_next { on + 1 } else { on }) {
    if not ends_a_top(track[first..=last], end - first) { continue }
    return Course { edges: course.edges.filter(edge => not (first <= edge.bracket < end)) }
  }

  course
}

fn expect_right_part_solid(track: [Bracket], trial: Trial) {
  (course, moments) = (trial.scene.course, trial.outcome.moments)
  var solid = course, is_clear = false
  for i in 1..moments.size {
    (before, after) = (moments[i - 1], moments[i])
    match (before.motion, after.motion) {
      (:rolling(roll), :flying(_)) => {
        solid = solid_part(track, course, roll)
        is_clear = not is_near_rail(solid, after.position(), 0.0198)
      }
      (:flying(_), :rolling(roll)) => expect solid.edges.has(course.edges[roll.spot.edge])
      (:flying(_), :flying(_)) => {
        expect is_free_fall(before, after) or is_near_rail(solid, after.position(), 0.0235)
        if is_clear and i % 5 == 0 { expect not is_near_rail(solid, after.position(), 0.016) }
      }
      else => {}
    }
  }
}

test "a ball that takes off past a loop's top touches none of the piece before, and all the rest" (
  seed: u64,
  kind: Kind,
  surface: Surface,
) {
  track = looping_track(seed) else return
  expect_right_part_solid(track, Trial(track, kind, surface, 0))
}
