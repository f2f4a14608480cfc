// A ball that flies forward out of a loop passes beside the track before it.
import random
import test_tabs { css, wait }
import ./ball { Roll }
import ./course { Course, Section, Spot }
import ./energy { Kind }
import ./helpers { Trial, brackets, is_free_fall, is_near_rail, with_spans }
import ./layout { Surface }
import ./page_helpers { green, open_wall }
import ./pegboard { hole_at }
import ./track { Bracket }
import ./vector { Vector }

test "a ball that flies off a loop's way out passes beside its way in, and goes round once"
    with test_tabs {
  tab = open_wall("polished.solid-0-B3-M9-T18-U25-T29-N25-T21t-U26-W34-W44")
  expect tab.texts(css(".time")) == ["1.37 s"]
  expect tab.texts(css(".story"))[0].ends_with("Flies off at U26. Lands at W35. Finishes at W44.")
  wait(1s)
  expect not green(tab, :solid).starts_with("0-")
}

test "both balls go round an open loop once, whichever way it runs" with test_tabs {
  tab = open_wall("polished.both-0-A3-M7-U20-T27-R30-N25-T20-T25-X35-W46")
  expect tab.texts(css(".time")) == ["1.44 s", "1.57 s"]
  expect tab.texts(css(".story")) == [
    "Flies off at T24. Lands at X41. Finishes at W46.",
    "Flies off at T24. Lands at X40. Finishes at W46.",
  ]
  mirrored = open_wall("polished.solid-0-A46-M42-U29-T22-R19-N24-T29-T24-X14-W3")
  expect mirrored.texts(css(".time")) == ["1.44 s"]
  expect mirrored.texts(css(".story")) == ["Flies off at T25. Lands at X8. Finishes at W3."]
}

// At a tube's mouth, a ball takes off from the very end of the edge before.
test "a ball that takes off at the end of a loop's top is past it, and one just short of it isn't" {
  course = Course(brackets("A1-G9g-B3-M9-T18-U25-T29-N25-T21t-U26-W34g-X36-Z44"))
  piece = course.edges.find_where(edge => edge.bracket == 2) else panic("there's no such piece")
  way_out = course.edges.find_where(edge => edge.bracket == 8) else panic("there's no way out")
  for spot in [Spot { edge: way_out - 1, fraction: 1.0 }, Spot { edge: way_out }] {
    expect course.before_way_out(spot) == Section { first: piece, end: way_out }
  }

  for spot in [Spot { edge: way_out - 1, fraction: 0.9 }, Spot { edge: course.edges.size - 1 }] {
    expect every edge in 0..course.edges.size { not course.before_way_out(spot).has(edge) }
  }
}

// A drop and then one loop or two, all roughly hung, with tubes and gaps here and there.
fn looping_track(seed: u64) -> List<Bracket>? {
  var rng = random.new(seed), places: List<(Int, Int)> = [(2, 2 + rng.below(9)), (6, 14)]
  for middle in [16, 32][..1 + rng.below(2)] {
    places.extend([(middle - 4, 21), (middle + 1, 21), (middle + 4, 19), (middle, 15)])
    places.extend([(middle - 4, 19), (middle + 1, 21), (middle + 7, 23)])
  }

  is_leftward = rng.below(2) == 0
  var track = List<Bracket>()
  for (column, row) in places + [(46, 23)] {
    across = column + rng.below(3) - 1
    hole = try hole_at(if is_leftward { 49 - across } else { across }, row + rng.below(3) - 1)
    if track.all(bracket => bracket.hole != hole) { track.push(Bracket { hole }) }
  }

  with_spans(track, () => {
    pick = rng.below(20)
    if pick == 0 { :gap } else if pick < 5 { :tube } else { :open }
  })
}

// Whether a piece's holes turn forward again downward at this one, having last turned back upward.
fn ends_a_top(piece: [Bracket], at: Int) -> Bool {
  if not (0 < at < piece.size - 1) { return false }
  steps = List.filled_by(piece.size - 1, index => {
    (from, to) = (piece[index].hole, piece[index + 1].hole)
    Vector { x: F64(to.column - from.column), y: F64(from.row - to.row) }
  })

  way = steps[at].x
  back = 1 + (steps[..at].find_last_where(step => step.x * way > 0.0) else return false)
  back < at and [back, at].all(turn => steps[turn - 1].cross(steps[turn]) * way > 0.0)
}

// The track, less whatever README.md says that a ball passes beside when it takes off like this.
fn solid_part(track: [Bracket], course: Course, roll: Roll) -> Course {
  if not roll.is_forward { return course }
  on = course.edges[roll.spot.edge].bracket
  first = 1 + (track[..on].find_last_where(bracket => bracket.onward == :gap) else -1)
  last = on + (track[on..].find_where(bracket => bracket.onward == :gap) else track.size - 1 - on)
  is_at_next = course.at(roll.spot).position.distance_to(track[on + 1].hole.position()) < 1e-9
  for end in reverse first..=(if is_at_next { on + 1 } else { on }) {
    if not ends_a_top(track[first..=last], end - first) { continue }
    return Course { edges: course.edges.filter(edge => not (first <= edge.bracket < end)) }
  }

  course
}

fn expect_right_part_solid(track: [Bracket], trial: Trial) {
  (course, moments) = (trial.scene.course, trial.outcome.moments)
  var solid = course, is_clear = false
  for i in 1..moments.size {
    (before, after) = (moments[i - 1], moments[i])
    match (before.motion, after.motion) {
      (:rolling(roll), :flying(_)) => {
        solid = solid_part(track, course, roll)
        is_clear = not is_near_rail(solid, after.position(), 0.0198)
      }
      (:flying(_), :rolling(roll)) => expect solid.edges.has(course.edges[roll.spot.edge])
      (:flying(_), :flying(_)) => {
        expect is_free_fall(before, after) or is_near_rail(solid, after.position(), 0.0235)
        if is_clear and i % 5 == 0 { expect not is_near_rail(solid, after.position(), 0.016) }
      }
      else => {}
    }
  }
}

test "a ball that takes off past a loop's top touches none of the piece before, and all the rest" (
  seed: u64,
  kind: Kind,
  surface: Surface,
) {
  track = looping_track(seed) else return
  expect_right_part_solid(track, Trial(track, kind, surface, 0))
}
