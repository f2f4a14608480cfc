// Turns the wall's geometry into SVG. The picture is in centimeters, with y pointing down from the
// top of the board.
import ./ball { radius }
import ./course { Course, Edge, Spot }
import ./pegboard
import ./rails { has_rail }
import ./vector { Vector }

pub const board_width: F64 = pegboard.width * 100.0
pub const board_height: F64 = pegboard.height * 100.0

// The picture has this much wall and floor all round the board.
pub const margin = 5.0
pub const width: F64 = board_width + 2.0 * margin
pub const height: F64 = board_height + 2.0 * margin

// A rail is drawn 1 cm thick, with its face against the ball.
const rail_offset: F64 = radius + 0.005

pub fn plotted(point: Vector) -> Vector {
  Vector { x: point.x * 100.0, y: board_height - point.y * 100.0 }
}

// The point on the wall that's these fractions of the way across and down the picture.
pub fn point_at(across: F64, down: F64) -> Vector {
  Vector { x: across * width - margin, y: board_height + margin - down * height } / 100.0
}

pub fn coordinates(point: Vector) -> Text {
  spot = plotted(point)
  "{spot.x.to_fixed(2)} {spot.y.to_fixed(2)}"
}

pub fn line_through(points: [Vector]) -> Text {
  if points.is_empty() { "" } else { "M{points.map(coordinates).join("L")}" }
}

// The track from one bracket to the next.
pub data SpanPaths { key bracket: Int, is_tube: Bool, channel: Text, rails: Text }

pub fn span_paths(course: Course) -> List<SpanPaths> {
  var spans = List<SpanPaths>(), first = 0
  for index, edge in course.edges {
    if course.edges.get(index + 1)?.bracket == edge.bracket { continue }
    edges = course.edges[first..=index]
    sides = [1.0, -1.0].filter(side => has_rail(edge, side))
    rails = sides.map(side => offset_line(edges, side * rail_offset)).join("")
    spans.push(SpanPaths {
      bracket: edge.bracket,
      is_tube: edge.is_tube,
      channel: offset_line(edges, 0.0),
      rails,
    })

    first = index + 1
  }

  spans
}

fn offset_line(edges: [Edge], offset: F64) -> Text {
  samples = [edges[0].from] + edges.map(edge => edge.to)
  line_through(samples.map(sample => sample.position - sample.tangent.left() * offset))
}

// A line that follows some spots on a course, this many meters off on the ball's side.
pub fn beside(course: Course, spots: [Spot], offset: F64) -> Text {
  points = spots.map(spot => {
    here = course.at(spot)
    here.position + course.edges[spot.edge].normal(here) * offset
  })

  // A line with a single point isn't drawn at all, so the first is given twice.
  line_through(points[..1] + points)
}
