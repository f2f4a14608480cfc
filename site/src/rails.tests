// Rails are solid to a flying ball.
import random
import ./energy { Kind }
import ./helpers { Trial, brackets, is_near_rail }
import ./pegboard { Hole }
import ./run { Scene }
import ./track { Bracket, Span }

fn crosses(a: Vector, b: Vector, c: Vector, d: Vector) -> Bool {
  (b - a).cross(c - a) * (b - a).cross(d - a) < 0.0
    and (d - c).cross(a - c) * (d - c).cross(b - c) < 0.0
}

fn expect_no_passing_through(from: Hole, to: Hole, is_tube: Bool) {
  // The piece is kept clear of the ramp, so that the ball doesn't take off overlapping it.
  (start, end) = (Hole { ..from, row: max(from.row, 9) }, Hole { ..to, row: max(to.row, 9) })
  if start == end { return }
  piece = [
    Bracket { hole: start, onward: if is_tube { :tube } else { :open } },
    Bracket { hole: end },
  ]
  course = Course(brackets("A1-E9-E14g") + piece)
  edge = course.edges.last() else panic("there's no track")
  moments = run.release(Scene(course, 0.015), :solid, Spot {}).moments
  for side in [1.0, -1.0].filter(side => has_rail(edge, side)) {
    tip = rail_point(edge.to, side)
    other_tip = tip + start.position() - end.position()
    for i in 1..moments.size {
      expect not crosses(moments[i - 1].position(), moments[i].position(), tip, other_tip)
    }
  }
}

test "a ball that's thrown at a lone piece of track never passes through it" (
  from: Hole,
  to: Hole,
  is_tube: Bool,
) {
  expect_no_passing_through(from, to, is_tube)
}

test "a ball that slides to a stop on top of a tube doesn't sink into it" {
  expect_no_passing_through(Hole { column: 1, row: 12 }, Hole { column: 44, row: 9 }, true)
}

// A ball that takes off clear of every rail overlaps none, so they're all solid to it.
fn expect_solid_rails(trial: Trial) {
  (course, moments) = (trial.scene.course, trial.outcome.moments)
  var is_clear = false
  for i in 1..moments.size {
    if moments[i].motion is not :flying(_) { continue }
    if moments[i - 1].motion is :rolling(_) {
      is_clear = not is_near_rail(course, moments[i].position(), 0.0198)
    }

    // A ball that's on its way through is deep in the rail for ten steps or more.
    if is_clear and i % 5 == 0 {
      expect not is_near_rail(course, moments[i].position(), 0.016)
    }
  }
}

// A short ramp, and a second piece that runs past its end in any direction.
fn crowded_track(seed: u64) -> List<Bracket>? {
  var rng = random.new(seed)
  (right, down) = (rng.below(7) - 3, rng.below(7) - 3)
  end = Hole { column: 20, row: 18 }
  near = try end.shifted(rng.below(3), rng.below(3) - 1)
  onward: Span = if rng.below(2) == 0 { :tube } else { :open }
  track: List<Bracket> = [
    Bracket { hole: try end.shifted(-1 - rng.below(5), -1 - rng.below(5)) },
    Bracket { hole: end, onward: :gap },
    Bracket { hole: try near.shifted(-right, -down), onward },
    Bracket { hole: try near.shifted(right, down + 1) },
  ]
  if Set.of(track.map(bracket => bracket.hole)).size == 4 { track } else { none }
}

test "however crowded its pieces are, a ball that takes off clear of them goes through none" (
  seed: u64,
  kind: Kind,
) {
  expect_solid_rails(Trial(crowded_track(seed) else return, kind, :plastic, 0))
}

test "a slow ball doesn't creep into a tight wedge, or sink through a face that it can't rise to" {
  track = brackets(each("P15-R20g-R23t-U17", "P15-R20g-P24t-S20"))
  expect_solid_rails(Trial(track, :hollow, :plastic, 0))
}
