// The curve that a springy strip takes through a row of brackets. It's a natural cubic spline, so
// its bend changes smoothly and its free ends are straight. A jump in the bend would be a jump in
// the track's push, and would throw balls off where a real track doesn't.
import ./vector { Vector }

// Samples are about this far apart, in meters.
const spacing = 0.004

// The curvature is one over the bend's radius, and is positive where the curve turns left.
pub data Sample { position: Vector, tangent: Vector, curvature: F64 }

// One list of samples from each point to the next, with both of its ends.
pub fn through(points: [Vector]) -> List<List<Sample>> {
  require points.size >= 2
  claim result.size == points.size - 1 and every samples in result { samples.size >= 2 }

  chords = List.filled_by(points.size - 1, i => points[i].distance_to(points[i + 1]))
  bends = second_derivatives(points, chords)
  List.filled_by(chords.size, i => {
    Cubic {
      from: points[i],
      to: points[i + 1],
      from_bend: bends[i],
      to_bend: bends[i + 1],
    }.samples()
  })
}

// Solves the spline's tridiagonal equations, by one sweep forward and one back.
fn second_derivatives(points: [Vector], chords: [F64]) -> List<Vector> {
  var bends = List.filled(points.size, Vector {}), weights = List.filled(points.size, 0.0)
  for i in 1..chords.size {
    turn = (points[i + 1] - points[i]) / chords[i] - (points[i] - points[i - 1]) / chords[i - 1]
    pivot = 2.0 * (chords[i - 1] + chords[i]) - chords[i - 1] * weights[i - 1]
    weights[i] = chords[i] / pivot
    bends[i] = (turn * 6.0 - bends[i - 1] * chords[i - 1]) / pivot
  }

  for i in reverse 1..chords.size { bends[i] = bends[i] - bends[i + 1] * weights[i] }

  bends
}

data Cubic { from: Vector, to: Vector, from_bend: Vector, to_bend: Vector }

// A chord that's a whole number of spacings mustn't get another sample by rounding, or the same
// track would be cut up differently on different rows.
fn Cubic.samples(self) -> List<Sample> {
  count = (@from.distance_to(@to) / spacing - 1e-6).ceil().to_int_clamped(1, 1000)
  List.filled_by(count + 1, i => @at(F64(i) / F64(count)))
}

fn Cubic.at(self, done: F64) -> Sample {
  (left, chord) = (1.0 - done, @from.distance_to(@to))
  bulge = @from_bend * (left * left * left - left) + @to_bend * (done * done * done - done)
  drift = @from_bend * (1.0 - 3.0 * left * left) + @to_bend * (3.0 * done * done - 1.0)
  velocity = (@to - @from) / chord + drift * (chord / 6.0)

  // A curve that doubles straight back has no speed at its tip.
  speed = max(velocity.length(), 1e-3)
  Sample {
    position: @from * left + @to * done + bulge * (chord * chord / 6.0),
    tangent: velocity.direction(),
    curvature: velocity.cross(@from_bend.toward(@to_bend, done)) / (speed * speed * speed),
  }
}
