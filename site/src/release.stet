// Where a ball can be let go, and which of those places work.
import ./ball { Ball, radius }
import ./course { Course, Spot, is_in_range, is_sound }
import ./energy { Kind }
import ./run { Run, Scene }
import ./support { has_run_out, is_at_finish, is_truly_told, needs_pull }

spec fn height_at(course: Course, spot: Spot) -> F64 {
  edge = course.edges[spot.edge]
  edge.from.position.y + (edge.to.position.y - edge.from.position.y) * spot.fraction
}

// One height is no greater than another, give or take a picometer of rounding in each.
spec fn is_no_higher(height: F64, than: F64) -> Bool { height - 1e-12 <= than + 1e-12 }

// Whether the track is one piece, and all downhill, from its start to the end of this edge.
spec fn is_first_slope(course: Course, last: Int) -> Bool {
  0 <= last < course.edges.size
    and (every edge in course.edges[..=last] { edge.to.position.y < edge.from.position.y })
    and (every edge in course.edges[..last] { not edge.ends_piece })
}

spec fn is_further(spot: Spot, than: Spot) -> Bool {
  spot.edge > than.edge or (spot.edge == than.edge and spot.fraction > than.fraction)
}

// Each mark is further down the first slope than all those before it.
spec fn go_downhill(course: Course, spots: [Spot]) -> Bool {
  every later in 1..spots.size {
    is_first_slope(course, spots[later].edge)
      and 0.0 <= spots[later].fraction <= 1.0
      and every earlier in 0..later {
        is_further(spots[later], spots[earlier])
          and is_no_higher(height_at(course, spots[later]), height_at(course, spots[earlier]))
      }
  }
}

proof fn lies_between(course: Course, spot: Spot) {
  require 0 <= spot.edge < course.edges.size

  spec edge = course.edges[spot.edge]
  claim if is_in_range(edge)
      and edge.to.position.y < edge.from.position.y
      and 0.0 <= spot.fraction <= 1.0 {
    height_at(course, spot) - 1e-12 <= edge.from.position.y
      and edge.to.position.y <= height_at(course, spot) + 1e-12
  }
}

// The release points are a centimeter apart, from the first bracket to the foot of the first slope.
// So each is lower than the one before.
pub fn marks(course: Course) -> List<Spot> {
  claim result.size >= 1 and identical(result[0], Spot { edge: 0, fraction: 0.0 })
  claim if is_sound(course) { go_downhill(course, result) }

  var spots: List<Spot> = [Spot {}], along = 0.0
  for index, edge in course.edges {
    invariant 1 <= spots.size <= index + 1 and identical(spots[0], Spot { edge: 0, fraction: 0.0 })
    invariant if index == 0 {
      along == 0.0 and spots.size == 1
    } else {
      every spot in spots { 0 <= spot.edge < index }
    }

    invariant if is_sound(course) { along >= 0.0 }
    invariant if is_sound(course) { go_downhill(course, spots) }
    invariant if is_sound(course) and index > 0 {
      is_first_slope(course, index - 1) and not course.edges[index - 1].ends_piece
    }

    invariant if is_sound(course) and index > 0 {
      every spot in spots {
        course.edges[index - 1].to.position.y <= height_at(course, spot) + 1e-12
      }
    }

    if edge.to.position.y >= edge.from.position.y or edge.to.position.y < radius { break }
    proof lies_between(course, Spot {})
    prove if is_sound(course) { is_in_range(edge) and is_first_slope(course, index) }
    prove if is_sound(course) {
      every spot in spots { edge.from.position.y <= height_at(course, spot) + 1e-12 }
    }

    next = F64(spots.size) / 100.0
    if next < along + edge.length - 1e-9 {
      spot = Spot { edge: index, fraction: ((next - along) / edge.length).clamp(0.0, 1.0) }
      prove 0.01 <= next <= 1e15
      prove if is_sound(course) {
        0.0 <= spot.fraction <= 1.0 and (index > 0 or spot.fraction > 0.0)
      }

      proof lies_between(course, spot)
      prove if is_sound(course) {
        every earlier in spots {
          is_no_higher(height_at(course, spot), height_at(course, earlier))
        }
      }

      spots.push(spot)
    }

    if edge.ends_piece { break }
    prove if is_sound(course) { 0.0 <= edge.length <= 0.02 }
    along += edge.length
  }

  spots
}

// A run works if the ball finishes, and only ever flies cleanly from an open end. One that falls
// out of a loop or bounces off a landing's tip, and then happens to roll on, doesn't count.
pub fn works(outcome: Run) -> Bool {
  outcome.ending() == :finished and outcome.moments.all(ball => {
    ball.motion is not :flying(flight) or (flight.is_from_end and not flight.has_clipped)
  })
}

// What "works" means, by where the ball goes: it rolls off the finish, it leaves the track only at
// the end of a piece, and it clips nothing.
spec fn is_clean_finish(course: Course, moments: [Ball]) -> Bool {
  moments.size >= 2
    and moments[moments.size - 1].motion is :ended(:finished)
    and is_at_finish(course, moments[moments.size - 2])
    and every i in 1..moments.size {
      if moments[i].motion is :flying(flight) {
        not flight.has_clipped
          and (moments[i - 1].motion is :flying(_) or has_run_out(course, moments[i - 1]))
      }
    }
}

pub fn works_from(scene: Scene, kind: Kind, spot: Spot) -> Bool {
  spec moments = run.release(scene, kind, spot).moments
  claim result == is_clean_finish(scene.course, moments)

  // On a run that works, the track never has to pull the ball, unless it's leaving a piece anyway.
  claim if result {
    every ball in moments {
      not needs_pull(scene.course, ball) or has_run_out(scene.course, ball)
    }
  }

  outcome = run.release(scene, kind, spot)
  works(outcome)
}

// The lowest mark that works, given whether each one does. Every mark has to be tried, since a
// higher release isn't always a safer one: it can clear a loop and then overshoot a jump.
pub fn lowest_working(verdicts: [Bool]) -> Int? {
  claim (result is none) == (every verdict in verdicts { not verdict })
  claim if result is some(mark) {
    0 <= mark < verdicts.size
      and verdicts[mark]
      and every lower in mark + 1..verdicts.size { not verdicts[lower] }
  }

  verdicts.find_last_where(verdict => verdict)
}

// No mark that works is lower on the wall than the one that's reported.
pub proof fn lowest_is_lowest(course: Course, verdicts: [Bool]) {
  require is_sound(course)
  claim if marks(course) returns spots {
    if verdicts.size == spots.size and lowest_working(verdicts) is some(lowest) {
      every mark in 0..spots.size {
        mark == lowest
          or not verdicts[mark]
          or is_no_higher(height_at(course, spots[lowest]), height_at(course, spots[mark]))
      }
    }
  }
}

// The first and last mark of each unbroken run of marks that work.
pub fn working_ranges(verdicts: [Bool]) -> List<(Int, Int)> {
  claim every (first, last) in result { 0 <= first <= last < verdicts.size }
  claim every mark, verdict in verdicts {
    verdict == any (first, last) in result { first <= mark <= last }
  }

  var ranges = List<(Int, Int)>()
  for mark, verdict in verdicts {
    invariant if mark > 0 and verdicts[mark - 1] {
      ranges.size > 0 and ranges[ranges.size - 1].1 == mark - 1
    }

    if not verdict { continue }
    if mark > 0 and verdicts[mark - 1] {
      ranges[ranges.size - 1].1 = mark
    } else {
      ranges.push((mark, mark))
    }
  }

  ranges
}
