import math { tau }
import ./pegboard { Hole }

test "the curve passes through each point, with no jump in its heading or its bend" (
  holes: [Hole],
) {
  points = Set.of(holes).keys().map(hole => hole.position())
  if points.size < 2 { return }
  spans = through(points)
  for i, samples in spans {
    (first, last) = (samples[0], samples[samples.size - 1])
    expect first.position == points[i] and last.position == points[i + 1]
    next = (spans.get(i + 1) else continue)[0]
    expect next.tangent.distance_to(last.tangent) < 1e-6
    expect next.curvature.is_near(last.curvature, 1e-6 * (1.0 + last.curvature.abs()))
  }
}

test "points on a circle give that circle's curvature, away from the free ends" {
  points = List.filled_by(25, i => {
    angle = tau * F64(i) / 24.0
    Vector { x: angle.cos(), y: angle.sin() } * 0.25
  })

  for sample in through(points)[12] {
    expect sample.position.length().is_near(0.25, 1e-4) and sample.curvature.is_near(4.0, 0.03)
  }
}

test "two points give a straight line" {
  for sample in through([Vector {}, Vector { x: 0.3, y: 0.4 }])[0] {
    expect sample.curvature == 0.0 and sample.tangent.distance_to(Vector { x: 0.6, y: 0.8 }) < 1e-9
  }
}
