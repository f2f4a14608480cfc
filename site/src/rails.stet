// The solid parts of a track, and what a flying ball touches.
import ./ball { radius }
import ./course { Course, Edge, Section, Spot }
import ./spline { Sample }
import ./vector { Vector, is_heading }

// A ball that has just taken off still grazes its rail, so a touch has to be deeper than this.
const graze = 0.0002

// Where a track crosses itself, as in a loop, one part stands further out from the wall. So a ball
// that already overlaps a rail by this much isn't touching it, or its neighbors for this many
// edges.
const overlap_depth = 0.002
const overlap_edges = 15

const cell_size = 0.05

// `facing` points from the rail to where a ball rolls. A tube has a rail on each `side`.
data Rail {
  from: Vector,
  to: Vector,
  facing: Vector,
  side: F64,
  edge: Int,
  starts_at_tip: Bool,
  ends_at_tip: Bool,
}

// Each cell of a grid lists the rails that a ball could touch from inside it.
pub type Rails { all: List<Rail>, near: Map<Int, List<Int>> }

// `outward` points from the rail to the ball. `landing` is none at a rail's back or its tip.
pub data Touch { outward: Vector, depth: F64, side: F64, landing: Spot? }

// A side is 1 or -1, as an edge's face is.
pub fn rail_point(sample: Sample, side: F64) -> Vector {
  sample.position - sample.tangent.left() * (side * radius)
}

pub fn has_rail(edge: Edge, side: F64) -> Bool { edge.is_tube or edge.face == side }

pub fn Rails.new(course: Course) -> Rails {
  var rails = Rails { all: [], near: Map() }
  for index, edge in course.edges {
    for side in [1.0, -1.0] {
      if not has_rail(edge, side) { continue }
      rails.add(Rail {
        from: rail_point(edge.from, side),
        to: rail_point(edge.to, side),
        facing: edge.at(0.5).tangent.left() * side,
        side,
        edge: index,
        starts_at_tip: edge.starts_piece or not has_rail(course.edges[index - 1], side),
        ends_at_tip: edge.ends_piece or not has_rail(course.edges[index + 1], side),
      })
    }
  }

  rails
}

fn Rails.add(edit self, rail: Rail) {
  middle = rail.from.toward(rail.to, 0.5)
  reach = radius + middle.distance_to(rail.to)
  for column in cell(middle.x - reach)..=cell(middle.x + reach) {
    for row in cell(middle.y - reach)..=cell(middle.y + reach) {
      @near.get_or_insert(cell_key(column, row), []).push(@all.size)
    }
  }

  @all.push(rail)
}

fn cell(meters: F64) -> Int { (meters / cell_size).floor().to_int_clamped(-1000, 1000) }

fn cell_key(column: Int, row: Int) -> Int { column * 4096 + row }

// The deepest touch of a ball that moves from one point to another close by. Two kinds of rail are
// left out: those that it passes `beside` as it flies out of a loop, and those at a crossing that
// it already overlaps.
pub fn Rails.touch(self, from: Vector, to: Vector, beside: Section) -> Touch? {
  claim if result is some(touch) {
    is_heading(touch.outward)
      and 0.0 < touch.depth <= radius
      and (touch.landing is not some(spot) or 0.0 <= spot.fraction <= 1.0)
  }

  claim if result?.landing is some(spot) { not beside.has(spot.edge) }

  nearby = @near.get(cell_key(cell(to.x), cell(to.y))) else return none
  touched =
    nearby.filter(index => @all[index].depth_at(to) > graze and not beside.has(@all[index].edge))
  overlapped = touched.filter(index => @all[index].depth_at(from) > overlap_depth)
  solid = touched.filter(index => {
    overlapped.all(other => (@all[other].edge - @all[index].edge).abs() > overlap_edges)
  })

  // Two rails are equally deep where they meet. Depths are compared in whole nanometers, or
  // rounding would choose between them by the row that the track hangs at.
  @all[try solid.max_by(index => (@all[index].depth_at(to) * 1e9).round())].touch_at(to)
}

// A ball that was left this deep in a rail would be taken to overlap it, and could go through.
pub fn Touch.is_deep(self) -> Bool { @depth > overlap_depth }

// A ball that falls straight onto a rail's end is at that end, whichever way the sums round.
fn Rail.nearest_fraction(self, point: Vector) -> F64 {
  along = @to - @from
  fraction = (point - @from).dot(along) / max(along.dot(along), 1e-18)
  if fraction < 1e-9 { 0.0 } else if fraction > 1.0 - 1e-9 { 1.0 } else { fraction }
}

// From the rail's nearest point to this one.
fn Rail.offset_of(self, point: Vector) -> Vector {
  point - @from.toward(@to, @nearest_fraction(point))
}

fn Rail.depth_at(self, point: Vector) -> F64 { radius - @offset_of(point).length() }

fn Rail.touch_at(self, point: Vector) -> Touch {
  claim if @depth_at(point) > graze { 0.0 < result.depth <= radius }
  claim if @depth_at(point) > graze { is_heading(result.outward) }
  claim if @depth_at(point) > graze and result.landing is some(spot) { 0.0 <= spot.fraction <= 1.0 }

  fraction = @nearest_fraction(point)
  proof vector.has_short_parts(@offset_of(point))
  outward = @offset_of(point).direction()
  is_tip = (fraction == 0.0 and @starts_at_tip) or (fraction == 1.0 and @ends_at_tip)
  is_face = not is_tip and outward.dot(@facing) > 0.97
  landing = if is_face { some(Spot { edge: @edge, fraction }) } else { none }
  Touch { outward, depth: @depth_at(point), side: @side, landing }
}
