// Where a ball can be let go, and which of those places work.
import ./ball { radius }
import ./course { Course, Spot }
import ./energy { Kind }
import ./run { Run, Scene }
import ./track { last_mark }

// The release points are a centimeter apart, from the first bracket to the foot of the first slope.
// So each is lower than the one before.
pub fn marks(course: Course) -> List<Spot> {
  claim result.size >= 1

  var spots: List<Spot> = [Spot {}], along = 0.0
  for index, edge in course.edges {
    invariant spots.size >= 1

    if edge.to.position.y >= edge.from.position.y or edge.to.position.y < radius { break }
    next = F64(spots.size) / 100.0
    if next < along + edge.length - 1e-9 {
      spots.push(Spot { edge: index, fraction: max(next - along, 0.0) / edge.length })
    }

    if edge.ends_piece or spots.size > last_mark { break }
    along += edge.length
  }

  spots
}

// A run works if the ball finishes, and only ever flies cleanly from an open end. One that falls
// out of a loop or bounces off a landing's tip, and then happens to roll on, doesn't count.
pub fn works(outcome: Run) -> Bool {
  outcome.ending() == :finished and outcome.moments.all(ball => {
    ball.motion is not :flying(flight) or (flight.is_from_end and not flight.has_clipped)
  })
}

pub fn works_from(scene: Scene, kind: Kind, spot: Spot) -> Bool {
  works(run.release(scene, kind, spot))
}

// The lowest mark that works, given whether each one does. Every mark has to be tried, since a
// higher release isn't always a safer one: it can clear a loop and then overshoot a jump.
pub fn lowest_working(verdicts: [Bool]) -> Int? {
  claim (result is none) == (every verdict in verdicts { not verdict })
  claim if result is some(mark) {
    0 <= mark < verdicts.size
      and verdicts[mark]
      and every lower in mark + 1..verdicts.size { not verdicts[lower] }
  }

  verdicts.find_last_where(verdict => verdict)
}

// The first and last mark of each unbroken run of marks that work.
pub fn working_ranges(verdicts: [Bool]) -> List<(Int, Int)> {
  var ranges = List<(Int, Int)>()
  for mark, verdict in verdicts {
    if not verdict { continue }
    if mark > 0 and verdicts[mark - 1] {
      ranges[ranges.size - 1].1 = mark
    } else {
      ranges.push((mark, mark))
    }
  }

  ranges
}
