// Where a ball can be let go, and which of those places work.
import ./ball { Ball, radius }
import ./course { Course, Spot, is_in_range, is_sound }
import ./energy { Kind }
import ./run { Run, Scene }
import ./support { has_run_out, is_at_finish, is_truly_told, needs_pull }

// Whether this edge and all those before it are one piece, clear of the floor, and either falling
// or in a stretch whose holes don't go up. A stretch that climbs has an edge that doesn't fall, so
// the zone never gets past one.
spec fn is_in_zone(course: Course, last: Int) -> Bool {
  0 <= last < course.edges.size
    and (every edge in course.edges[..last] { not edge.ends_piece })
    and every edge in course.edges[..=last] {
      not (edge.to.position.y < 0.02)
        and (not edge.is_climb or edge.to.position.y < edge.from.position.y)
    }
}

// How many edges the release zone has. They're the course's first.
fn zone_size(course: Course) -> Int {
  claim 0 <= result <= course.edges.size
  claim every index in 0..course.edges.size { is_in_zone(course, index) == (index < result) }

  for index, edge in course.edges {
    is_falling = edge.to.position.y < edge.from.position.y
    if (edge.is_climb and not is_falling) or edge.to.position.y < radius { return index }
    if edge.ends_piece { return index + 1 }
  }

  course.edges.size
}

spec fn is_further(spot: Spot, than: Spot) -> Bool {
  spot.edge > than.edge or (spot.edge == than.edge and spot.fraction > than.fraction)
}

// Each mark is in the zone, and further along it than all those before it.
spec fn go_along_zone(course: Course, spots: [Spot]) -> Bool {
  every later in 1..spots.size {
    is_in_zone(course, spots[later].edge)
      and 0.0 <= spots[later].fraction <= 1.0
      and every earlier in 0..later { is_further(spots[later], spots[earlier]) }
  }
}

// The release points are a centimeter apart, from the first bracket to the end of the zone. The
// track can bow and sag on the way, so a later one isn't always lower.
pub fn marks(course: Course) -> List<Spot> {
  claim result.size >= 1 and identical(result[0], Spot { edge: 0, fraction: 0.0 })
  claim if is_sound(course) { go_along_zone(course, result) }

  var spots: List<Spot> = [Spot {}], along = 0.0
  for index, edge in course.edges[..zone_size(course)] {
    invariant 1 <= spots.size <= index + 1 and identical(spots[0], Spot { edge: 0, fraction: 0.0 })
    invariant if index == 0 {
      along == 0.0 and spots.size == 1
    } else {
      every spot in spots { 0 <= spot.edge < index }
    }

    invariant if is_sound(course) { along >= 0.0 }
    invariant if is_sound(course) { go_along_zone(course, spots) }

    prove if is_sound(course) { is_in_range(edge) and is_in_zone(course, index) }
    next = F64(spots.size) / 100.0
    if next < along + edge.length - 1e-9 {
      spot = Spot { edge: index, fraction: ((next - along) / edge.length).clamp(0.0, 1.0) }
      prove 0.01 <= next <= 1e15
      prove if is_sound(course) {
        0.0 <= spot.fraction <= 1.0 and (index > 0 or spot.fraction > 0.0)
      }

      spots.push(spot)
    }

    prove if is_sound(course) { 0.0 <= edge.length <= 0.02 }
    along += edge.length
  }

  spots
}

// A run works if the ball finishes, and only ever flies cleanly from an open end. One that falls
// out of a loop or bounces off a landing's tip, and then happens to roll on, doesn't count.
pub fn works(outcome: Run) -> Bool {
  outcome.ending() == :finished and outcome.moments.all(ball => {
    ball.motion is not :flying(flight) or (flight.is_from_end and not flight.has_clipped)
  })
}

// What "works" means, by where the ball goes: it rolls off the finish, it leaves the track only at
// the end of a piece, and it clips nothing.
spec fn is_clean_finish(course: Course, moments: [Ball]) -> Bool {
  moments.size >= 2
    and moments[moments.size - 1].motion is :ended(:finished)
    and is_at_finish(course, moments[moments.size - 2])
    and every i in 1..moments.size {
      if moments[i].motion is :flying(flight) {
        not flight.has_clipped
          and (moments[i - 1].motion is :flying(_) or has_run_out(course, moments[i - 1]))
      }
    }
}

pub fn works_from(scene: Scene, kind: Kind, spot: Spot) -> Bool {
  spec moments = run.release(scene, kind, spot).moments
  claim result == is_clean_finish(scene.course, moments)

  // On a run that works, the track never has to pull the ball, unless it's leaving a piece anyway.
  claim if result {
    every ball in moments {
      not needs_pull(scene.course, ball) or has_run_out(scene.course, ball)
    }
  }

  outcome = run.release(scene, kind, spot)
  works(outcome)
}

spec fn height_at(course: Course, spot: Spot) -> F64 {
  edge = course.edges[spot.edge]
  edge.from.position.y + (edge.to.position.y - edge.from.position.y) * spot.fraction
}

// The lowest mark whose verdict is true, whether that means that it works or that it's safe. Every
// mark needs one, since a higher release can clear a loop and then overshoot a jump.
pub fn lowest_mark(course: Course, spots: [Spot], verdicts: [Bool]) -> Int? {
  require verdicts.size == spots.size
  claim (result is none) == (every verdict in verdicts { not verdict })

  // No mark with a true verdict is lower on the wall than the one that's reported.
  claim if result is some(lowest) {
    0 <= lowest < verdicts.size and verdicts[lowest] and every mark in 0..spots.size {
      not (verdicts[mark] and height_at(course, spots[mark]) < height_at(course, spots[lowest]))
    }
  }

  List
    .filled_by(spots.size, mark => mark)
    .filter(mark => verdicts[mark])
    .min_by(mark => course.at(spots[mark]).position.y)
}

// The first and last mark of each unbroken run of true verdicts, such as the green or the safe.
pub fn mark_ranges(verdicts: [Bool]) -> List<(Int, Int)> {
  claim every (first, last) in result { 0 <= first <= last < verdicts.size }
  claim every mark, verdict in verdicts {
    verdict == any (first, last) in result { first <= mark <= last }
  }

  var ranges = List<(Int, Int)>()
  for mark, verdict in verdicts {
    invariant if mark > 0 and verdicts[mark - 1] {
      ranges.size > 0 and ranges[ranges.size - 1].1 == mark - 1
    }

    if not verdict { continue }
    if mark > 0 and verdicts[mark - 1] {
      ranges[ranges.size - 1].1 = mark
    } else {
      ranges.push((mark, mark))
    }
  }

  ranges
}
