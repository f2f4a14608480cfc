// A track gives the same time whichever rows it hangs on.
import random
import ./ball { radius }
import ./energy { Kind }
import ./helpers { Trial, brackets, random_tracks, with_spans }
import ./layout { Surface }
import ./pegboard { hole_at, pitch }
import ./race { Lane }
import ./track { Bracket, Span, Track, can_hang }

// Runs a ball on the track and on the same one further down, unless that's off the board, or the
// floor would be in its way.
fn expect_same_time(track: [Bracket], down: Int, kind: Kind, surface: Surface, mark: Int) {
  lower =
    track.filter_map(bracket => Bracket { ..bracket, hole: try bracket.hole.shifted(0, down) })
  if lower.size < track.size or mark >= Lane(Track { brackets: lower }).marks.size { return }
  high = Trial(track, kind, surface, mark).outcome
  if high.moments.any(ball => ball.position().y - F64(down) * pitch <= radius + 1e-6) { return }
  low = Trial(lower, kind, surface, mark).outcome
  expect low.ending() == high.ending()
  if high.ending() == :finished { expect low.last().time.is_near(high.last().time, 0.01) }
}

// Rounding matters most where a track is just level or upright, and where a ball falls straight
// onto a bracket. Other random tracks seldom have those.
fn square_tracks(seed: u64) -> List<List<Bracket>> {
  var rng = random.new(seed), made = List<Bracket>()
  var column = 10 + rng.below(20), row = 1
  unit = 1 + rng.below(4)
  for index in 0..3 + rng.below(6) {
    hole = hole_at(column, row) else break
    if made.all(bracket => bracket.hole != hole) { made.push(Bracket { hole }) }
    column += unit * [-1, 0, 0, 1, 2][rng.below(5)]
    row += unit * (if index == 0 { 2 } else { rng.below(4) - 1 })
  }

  [with_spans(made, () => Span.all[rng.below(Span.all.size)])].filter(track => can_hang(track))
}

test "a random track gives the same time one and two rows lower" (
  seed: u64,
  kind: Kind,
  surface: Surface,
) {
  var rng = random.new(seed)
  for track in random_tracks(seed) + square_tracks(seed) {
    mark = rng.below(Lane(Track { brackets: track }).marks.size)
    expect_same_time(track, 1, kind, surface, 0)
    expect_same_time(track, 2, kind, surface, mark)
  }
}

test "a stretch that's a whole number of samples long gives the same time on every row" {
  expect_same_time(brackets("A2t-I2t-H11t-K19t"), each(1..=14), :hollow, :plastic, 20)
}

test "a ball that falls straight onto a rail's end does the same on every row" {
  track = each("B2t-K2g-N2-N5", "C9-E9g-I9-I15", "E29-J29g-O26-O29t-O30")
  expect_same_time(brackets(track), each(1..=10), each(Kind.solid, Kind.hollow), :polished, 0)
}

test "a ball that hits two rails where they meet does the same on every row" {
  expect_same_time(brackets("E18-F18g-G17-H19t-K18"), each(1..=14), :solid, :plastic, 0)
}
