// The path of a ball's center along a track, cut into edges of a few millimeters. The path goes
// through the brackets' holes, and the rail that the ball rolls on is one ball's radius to its
// side.
import ./loops
import ./spline { Sample }
import ./track { Bracket, Span, can_hang }
import ./vector { Vector, is_heading }

// The radius of the tightest bend that a ball can get round, in meters.
pub const tightest_bend = 0.03

pub data Edge {
  from: Sample,
  to: Sample,
  length: F64,
  // The index of the bracket that this edge comes after.
  bracket: Int,
  is_tube: Bool,
  // Whether its stretch ends at a higher hole than it began at, whichever way the edge itself goes.
  is_climb: Bool = false,
  // 1 if the ball rides on the left of the rail, looking toward the finish, and -1 on its right.
  // In a tube it can ride either way, whatever this says.
  face: F64 = 1.0,
  starts_piece: Bool = false,
  ends_piece: Bool = false,
  // Whether it starts at the bracket where a loop's top ends.
  leaves_loop: Bool = false,
}

pub data Course { edges: List<Edge> }

// A point on a course, some fraction of the way along one of its edges.
pub data Spot { edge: Int = 0, fraction: F64 = 0.0 }

// The edges of a course from `first` up to `end`, which is left out.
pub data Section { first: Int = 0, end: Int = 0 }

pub fn Section.has(self, edge: Int) -> Bool { @first <= edge < @end }

// An edge is open or a tube as its stretch was chosen to be, is a climb as its holes say, and has
// its rail on one side or the other. A piece starts and ends only at a gap, or at an end of the
// track.
spec fn is_as_chosen(edge: Edge, brackets: [Bracket]) -> Bool {
  at = edge.bracket
  0 <= at < brackets.size - 1
    and brackets[at].onward == (if edge.is_tube { Span.tube } else { Span.open })
    and edge.is_climb == (brackets[at + 1].hole.row < brackets[at].hole.row)
    and (edge.face == 1.0 or edge.face == -1.0)
    and (not edge.starts_piece or at == 0 or brackets[at - 1].onward == :gap)
    and (not edge.ends_piece or at + 2 == brackets.size or brackets[at + 1].onward == :gap)
}

// The rail changes sides only at a tube or a gap.
spec fn never_twists(edges: [Edge]) -> Bool {
  every i in 1..edges.size {
    edges[i].starts_piece
      or edges[i - 1].is_tube
      or edges[i].is_tube
      or edges[i - 1].face == edges[i].face
  }
}

// An edge's numbers are of a size that rounding can't spoil, and it's no shorter than it is wide.
pub spec fn is_in_range(edge: Edge) -> Bool {
  (from, to) = (edge.from.position, edge.to.position)
  from.x.abs() <= 10.0
    and from.y.abs() <= 10.0
    and to.x.abs() <= 10.0
    and to.y.abs() <= 10.0
    and 1e-20 <= edge.length <= 0.02
    and ((to.x - from.x) / edge.length).abs() <= 1.000001
    and ((to.y - from.y) / edge.length).abs() <= 1.000001
    and (edge.face == 1.0 or edge.face == -1.0)
    and is_heading(edge.from.tangent)
    and is_heading(edge.to.tangent)
    and edge.from.curvature.abs() <= 1e15
    and edge.to.curvature.abs() <= 1e15
}

// The claims about distances take this as given, and it's tested of the courses that are built.
pub spec fn is_sound(course: Course) -> Bool {
  every i, edge in course.edges {
    is_in_range(edge)
      and (edge.ends_piece
        or (i + 1 < course.edges.size
          and identical(course.edges[i + 1].from.position, edge.to.position)))
      and (edge.starts_piece
        or (i > 0 and identical(course.edges[i - 1].to.position, edge.from.position)))
  }
}

pub fn Course.new(brackets: [Bracket]) -> Course {
  require can_hang(brackets)
  claim every edge in result.edges { is_as_chosen(edge, brackets) }
  claim never_twists(result.edges)

  var edges = List<Edge>(), first = 0
  for index, bracket in brackets {
    if bracket.onward != :gap and index < brackets.size - 1 { continue }
    edges.append(piece(brackets, first, index))
    first = index + 1
  }

  Course { edges }
}

fn piece(brackets: [Bracket], first: Int, last: Int) -> List<Edge> {
  proved require 0 <= first <= last < brackets.size
  proved require first == 0 or brackets[first - 1].onward == :gap
  proved require last == brackets.size - 1 or brackets[last].onward == :gap
  proved require every at in first..last { brackets[at].onward != :gap }
  claim result.size >= 1 and result[0].starts_piece
  claim every edge in result { is_as_chosen(edge, brackets) }
  claim never_twists(result)

  held = brackets[first..=last]
  tops = loops.tops(held)
  var edges = List<Edge>(), face = 1.0
  for offset, samples in spline.through(held.map(each => each.hole.position())) {
    invariant (face == 1.0 or face == -1.0) and (offset == 0) == edges.is_empty()
    invariant never_twists(edges) and every edge in edges { is_as_chosen(edge, brackets) }
    invariant if offset > 0 {
      edges[0].bracket == first
        and edges[edges.size - 1].bracket == first + offset - 1
        and edges[edges.size - 1].face == face
    }

    bracket = first + offset
    is_tube = brackets[bracket].onward == :tube
    is_climb = brackets[bracket + 1].hole.row < brackets[bracket].hole.row
    if offset == 0 or brackets[bracket - 1].onward != brackets[bracket].onward {
      face = if way_from(held, offset, first == 0) < 0 { -1.0 } else { 1.0 }
    }

    for i in 1..samples.size {
      invariant edges.is_empty() or edges[0].bracket == first
      invariant if edges.last() is some(edge) { is_tube or edge.is_tube or edge.face == face }
      invariant i == 1
        or (edges[edges.size - 1].bracket == bracket and edges[edges.size - 1].face == face)

      (from, to) = (samples[i - 1], samples[i])
      length = from.position.distance_to(to.position)
      leaves_loop = i == 1 and tops.any(top => top.forward == offset)
      edges.push(Edge { from, to, length, bracket, is_tube, is_climb, face, leaves_loop })
    }
  }

  edges[0].starts_piece = true
  edges[edges.size - 1].ends_piece = true
  edges
}

// The way that the length that begins at one of a piece's brackets is hung to run, which is
// negative for leftward. A track can't twist, so the ball keeps to one side of it from one tube or
// gap to the next. Each such length is hung with that side up on the whole, and a track's first
// with that side up at the start.
fn way_from(held: [Bracket], first: Int, starts_track: Bool) -> Int {
  span = held[first].onward
  var last = first + 1
  while last < held.size - 1 and held[last].onward == span { last += 1 }

  start = held[first].hole.column
  if starts_track and first == 0 and held[1].hole.column != start {
    return held[1].hole.column - start
  }

  // Tubes can cut out a length whose ends mislead, since the top of a loop runs backward.
  is_whole_piece = first == 0 and last == held.size - 1
  if not is_whole_piece and loops.way_between(held, first, last) is some(way) { return way }
  held[last].hole.column - start
}

pub fn Edge.at(self, fraction: F64) -> Sample {
  Sample {
    position: @from.position.toward(@to.position, fraction),
    tangent: @from.tangent.toward(@to.tangent, fraction).direction(),
    curvature: @from.curvature + (@to.curvature - @from.curvature) * fraction,
  }
}

// The direction from the rail to the ball's center, which is the way that an open track can push.
pub fn Edge.normal(self, sample: Sample) -> Vector { sample.tangent.left() * @face }

pub fn Course.at(self, spot: Spot) -> Sample { @edges[spot.edge].at(spot.fraction) }

// A spot's piece, as far as the end of the last loop's top that the spot is at or past. On a real
// wall, that stands to one side of the loop's way out.
pub fn Course.before_way_out(self, spot: Spot) -> Section {
  is_at_next = spot.fraction == 1.0 and not @edges[spot.edge].ends_piece
  reached = @edges[..=spot.edge + (if is_at_next { 1 } else { 0 })]
  first = reached.find_last_where(edge => edge.starts_piece) else panic("every piece has a start")
  size = reached[first..].find_last_where(edge => edge.leaves_loop) else 0
  Section { first, end: first + size }
}

// The second test finds a track that folds straight back, which has a corner and no curve.
pub fn Edge.is_kinked(self) -> Bool {
  @from.curvature.abs() * tightest_bend > 1.0 or @from.tangent.dot(@to.tangent) < 0.9
}
