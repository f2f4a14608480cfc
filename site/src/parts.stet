// What to take to the wall: where each bracket goes, and how much track to cut.
import fields
import ./ball { radius }
import ./course { Course, Edge, Spot }
import ./names
import ./pegboard { nearest_hole }
import ./rails { has_rail, rail_point }
import ./track { Bracket }
import ./vector { Vector }

pub data Fitting {
  track: Text,
  number: Int,
  hole: Text,
  from_left: Int,
  above_floor: Int,
  tilt: Text,
  onward: Text,
}

pub Fitting is fields.Fields

fn whole_centimeters(meters: F64) -> Int { (meters * 100.0).round().to_int_clamped() }

// The rail is what's cut, and round a loop it's longer than the ball's own path. Each stretch of
// tube has two walls, and is as long as the longer.
fn rail_length(edges: [Edge]) -> F64 {
  var length = 0.0
  for bracket in edges[0].bracket..=edges[edges.size - 1].bracket {
    stretch = edges.filter(edge => edge.bracket == bracket)
    length += wall_length(stretch, measured_side(stretch))
  }

  length
}

// Where a tube's walls are equal, rounding mustn't choose between them.
fn measured_side(stretch: [Edge]) -> F64 {
  face = stretch[0].face
  if wall_length(stretch, -face) > wall_length(stretch, face) + 1e-9 { -face } else { face }
}

fn wall_length(edges: [Edge], side: F64) -> F64 {
  edges.filter(edge => has_rail(edge, side)).sum(edge => {
    rail_point(edge.from, side).distance_to(rail_point(edge.to, side))
  })
}

// Where to put tape: this many centimeters past the bracket with this number.
pub data TapePlace { bracket: Int, centimeters: Int }

// A spot's place, from the last bracket at or before it, along the wall that the list measures.
pub fn tape_place(course: Course, spot: Spot) -> TapePlace {
  edge = course.edges[spot.edge]
  side = measured_side(course.edges.filter(each => each.bracket == edge.bracket))
  behind = course.edges[..spot.edge].filter(each => each.bracket == edge.bracket)
  part = wall_length([edge], side) * spot.fraction
  TapePlace {
    bracket: edge.bracket + 1,
    centimeters: whole_centimeters(wall_length(behind, side) + part),
  }
}

pub fn TapePlace.words(self) -> Text { "{@centimeters} cm past bracket {@bracket}" }

// A range that's within one stretch names its bracket once.
pub fn TapePlace.words_up_to(self, end: TapePlace) -> Text {
  if self == end { return @words() }
  if @bracket == end.bracket {
    "{@centimeters} to {end.words()}"
  } else {
    "{@words()} to {end.words()}"
  }
}

pub fn fittings(lane: Int, brackets: [Bracket], course: Course) -> List<Fitting> {
  claim result.size == brackets.size

  List.filled_by(brackets.size, index => {
    position = brackets[index].hole.position()
    Fitting {
      track: names.track_name(lane),
      number: index + 1,
      hole: brackets[index].hole.name(),
      from_left: whole_centimeters(position.x),
      above_floor: whole_centimeters(position.y),
      tilt: tilt(course, index),
      onward: onward(brackets, course, index),
    }
  })
}

// The track's slope at a bracket, in the direction that the ball goes.
fn tilt(course: Course, bracket: Int) -> Text {
  edge = course.edges.first_where(each => each.bracket == bracket)
    else course.edges.last_where(each => each.bracket == bracket - 1)
    else panic("every bracket holds some track")
  here = if edge.bracket == bracket { edge.from } else { edge.to }
  degrees = here.tangent.y.atan2(here.tangent.x.abs()).to_degrees().round().to_int_clamped()
  slope = if degrees == 0 {
    "Level"
  } else if degrees > 0 {
    "{degrees}° up"
  } else {
    "{-degrees}° down"
  }

  if edge.normal(here).y < -0.01 and not edge.is_tube { "{slope}, overhanging" } else { slope }
}

fn onward(brackets: [Bracket], course: Course, index: Int) -> Text {
  next = brackets.get(index + 1) else return "Finish"
  span = brackets[index].onward
  length = if span == :gap {
    brackets[index].hole.position().distance_to(next.hole.position())
  } else {
    rail_length(course.edges.filter(edge => edge.bracket == index))
  }

  "{span.label}, {whole_centimeters(length)} cm"
}

// The length of each piece in centimeters, rounded up so that none is cut short.
pub fn cut_lengths(course: Course) -> List<Int> {
  var lengths = List<Int>(), first = 0
  for index, edge in course.edges {
    if not edge.ends_piece { continue }
    lengths.push((rail_length(course.edges[first..=index]) * 100.0 - 1e-6).ceil().to_int_clamped())
    first = index + 1
  }

  lengths
}

// Reasons that the track can't be built as it's drawn, whether or not a ball gets that far.
pub fn problems(course: Course) -> List<Text> {
  var found = List<Text>()
  if course.edges.first_where(edge => edge.is_kinked()) is some(edge) {
    found.push("bends too tightly for a ball at {nearest_hole(edge.from.position).name()}")
  }

  if course.edges.first_where(edge => not is_on_board(edge.to.position)) is some(edge) {
    found.push("bulges off the board at {nearest_hole(edge.to.position).name()}")
  }

  found
}

fn is_on_board(point: Vector) -> Bool {
  radius <= point.x <= pegboard.width - radius and radius <= point.y <= pegboard.height - radius
}
