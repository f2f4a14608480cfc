// Ready-made hills, loops and jumps, which are rough drafts to drag into shape.
import ./course { Course }
import ./layout { Layout, Refusal }
import ./pegboard { Hole, hole_at }
import ./track { Track }
import ./vector { Vector }

// `room` is the number of columns that a shape needs between two brackets.
pub table Shape | label: Str | room: Int {
  hill          | "Hill"     | 6
  looping       | "Loop"     | 6
  jump          | "Jump"     | 8
}

// A shape that doesn't fit is tried this many rows further down, or up.
const shifts = [0, 1, -1, 2, -2, 3, -3, 4, 5, 6]

// The columns and rows of a shape's brackets, which may be off the board.
fn outline(shape: Shape, from: Hole, to: Hole) -> List<(Int, Int)> {
  (across, down) = (to.column - from.column, to.row - from.row)
  columns = List.filled_by(4, quarter => from.column + across * quarter / 4)
  rows = List.filled_by(4, quarter => from.row + down * quarter / 4)
  match shape {
    :hill => [(columns[1], rows[2] + 1), (columns[2], rows[2] - 1), (columns[3], rows[3])]
    :jump => [(columns[1], rows[2]), (columns[2], rows[2] - 1), (columns[3], rows[3] + 1)]
    :looping => [(-1, 0), (3, -3), (0, -6), (-3, -3), (1, 0)].map(((ahead, below)) => {
      (columns[2] + (if across > 0 { ahead } else { -ahead }), rows[3] + below)
    })
  }
}

// Puts a shape between a bracket and the next one.
pub fn add(edit layout: Layout, shape: Shape, lane: Int, after: Int) {
  require layout.has_bracket(lane, after), layout.has_bracket(lane, after + 1)

  brackets = layout.tracks[lane].brackets
  if width_after(layout.tracks[lane], after) < shape.room { fail Refusal.no_room }
  holes = fitted(layout, outline(shape, brackets[after].hole, brackets[after + 1].hole))
  for offset, hole in holes { layout.add_bracket(lane, after + offset, hole) }
  if shape == :jump { layout.set_span(lane, after + 2, :gap) }
}

fn fitted(layout: Layout, places: [(Int, Int)]) -> List<Hole> {
  for shift in shifts {
    holes = places.filter_map(((column, row)) => hole_at(column, row + shift))
    if holes.size == places.size and holes.all(hole => layout.is_free(hole)) { return holes }
  }

  fail Refusal.no_room
}

// The columns of track between a bracket and the next. A gap has none.
fn width_after(track: Track, index: Int) -> Int {
  (from, to) = (track.brackets[index], track.brackets[index + 1])
  if from.onward == :gap { 0 } else { (to.hole.column - from.hole.column).abs() }
}

// The picked bracket if track runs on from it, and otherwise the one with the most room after it.
pub fn site(track: Track, picked: Int?) -> Int {
  last = track.brackets.size - 1
  if picked is some(index) and index < last and track.brackets[index].onward != :gap {
    return index
  }

  var best = 0
  for index in 1..last {
    if width_after(track, index) >= max(width_after(track, best), 1) { best = index }
  }

  best
}

// Adds a bracket halfway to the next one, as near as can be to where the track already runs.
pub fn split(edit layout: Layout, lane: Int, after: Int) {
  edges = Course(layout.tracks[lane].brackets).edges.filter(edge => edge.bracket == after)
  layout.add_bracket(lane, after, nearest_free(layout, edges[edges.size / 2].from.position))
}

// Carries a track on past its finish by about five holes.
pub fn extend(edit layout: Layout, lane: Int) {
  edges = Course(layout.tracks[lane].brackets).edges
  end = edges[edges.size - 1].to
  hole = nearest_free(layout, end.position + end.tangent * (5.0 * pegboard.pitch))
  layout.add_bracket(lane, layout.tracks[lane].brackets.size - 1, hole)
}

// A new track is a straight ramp from beside the first one's start to beside its finish.
pub fn add_rival(edit layout: Layout) {
  claim succeeds == (old layout.tracks.size < 3)

  brackets = layout.tracks[0].brackets
  from = nearest_free(layout, brackets[0].hole.position() + Vector { x: 2.0 * pegboard.pitch })
  to = nearest_free(
    layout,
    brackets[brackets.size - 1].hole.position() + Vector { y: 2.0 * pegboard.pitch },
    other_than: from,
  )
  layout.add_track(from, to)
}

fn nearest_free(layout: Layout, point: Vector, other_than: Hole? = none) -> Hole {
  claim layout.is_free(result) and result != other_than

  var free = List<Hole>()
  for column in 1..=pegboard.columns {
    for row in 1..=pegboard.rows {
      hole = Hole { column, row }
      if layout.is_free(hole) and hole != other_than { free.push(hole) }
    }
  }

  free.min_by(hole => hole.position().distance_to(point))
    else panic("three tracks can't fill the board")
}
