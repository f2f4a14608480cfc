import random
import ./helpers { Trial, brackets, random_tracks }
import ./layout { Surface }
import ./pegboard
import ./story

fn scene_of(text: Str, resistance: F64 = 0.0) -> Scene { Scene(Course(brackets(text)), resistance) }

fn lowest_height(scene: Scene, kind: Kind) -> F64? {
  spots = marks(scene.course)
  mark = try lowest_working(spots.map(spot => works_from(scene, kind, spot)))
  scene.course.at(spots[mark]).position.y
}

expect working_ranges([true, true, false, true, false]) == [(0, 1), (3, 3)]
expect working_ranges([false]) == []

test "marks are a centimeter apart, and stop short of the first piece's end" {
  course = scene_of("A1 G9> M12 P30").course
  expect marks(course).size == 50
  for mark, spot in marks(course) {
    expect course.at(spot).position.y.is_near(1.3 - 0.006 * F64(mark), 1e-9)
  }
}

test "marks stop at the foot of the first slope, and a rising track has only its start" {
  course = scene_of("K1 U20 K39 Z48").course
  heights = marks(course).map(spot => course.at(spot).position.y)
  expect heights.size > 50 and every i in 1..heights.size { heights[i] < heights[i - 1] }
  expect marks(scene_of("K1 A20 Z48").course).size == 1
}

fn expect_marks_to_the_foot(course: Course) {
  spots = marks(course)
  var along = 0.0, passed = 0
  for mark in 1..spots.size {
    spot = spots[mark]
    along += course.edges[passed..spot.edge].sum(edge => edge.length)
    passed = spot.edge
    expect (along + spot.fraction * course.edges[spot.edge].length).is_near(F64(mark) / 100.0, 1e-8)
    expect course.at(spot).position.y < course.at(spots[mark - 1]).position.y
  }

  // The slope ends where the track stops falling, meets the floor or breaks off.
  foot = course.edges.find_where(edge => {
    not (0.02 <= edge.to.position.y < edge.from.position.y)
      or (edge.starts_piece and edge.bracket > 0)
  }) else course.edges.size

  length = course.edges[..foot].sum(edge => edge.length)
  expect spots.size == max(((length - 1e-9) * 100.0).ceil().to_int_clamped(), 1)
}

test "on any track, there's a mark at each centimeter of the first slope, each lower than the last" (
  seed: u64,
) {
  for track in random_tracks(seed) { expect_marks_to_the_foot(Course(track)) }
}

// Each stretch of a slope drops a row, so none is longer than one that crosses the board in each.
test "the marks reach the foot of the longest slope that the board can hold" {
  zigzag = List.filled_by(26, row => "{pegboard.row_letter(row + 1)}{1 + 47 * (row % 2)}")
  course = scene_of(each("A1 M44 Y1", zigzag.join(" "))).course
  expect course.edges.all(edge => edge.to.position.y < edge.from.position.y)
  expect_marks_to_the_foot(course)
}

test "with no losses, the lowest release is just above the finish of a dip" {
  height =
    lowest_height(scene_of("A1 U20 K39"), each(Kind.solid, Kind.hollow)) else panic("none works")
  expect 0.8 <= height < 0.81
}

test "no release works if the finish is above the start" {
  expect lowest_height(scene_of("K1 U20 A39"), :solid) is none
}

test "a ball that flies off a crest doesn't work, though it finishes, and one that jumps a gap does" {
  over_crest = run.release(scene_of("A1 P10 N16 T22 V48"), :solid, Spot {})
  expect over_crest.ending() == :finished and not works(over_crest)
  expect works_from(scene_of("A1 G9> Q12 Q40"), :solid, Spot {})
}

test "a ball that bounces off a landing's tip doesn't work, though it finishes" {
  scene = scene_of("A1 G9> Q16 T40", 0.005)
  lucky = run.release(scene, :solid, marks(scene.course)[6])
  expect lucky.ending() == :finished and not works(lucky)
}

test "a slow ball that tips over an open end and drops onto the next piece works" {
  expect works_from(scene_of("A1 B31> E28 K48", 0.0325), :solid, Spot {})
}

// This goes by the holes, where the claims go by the marks on a course's edges.
test "on any track, a release works if no trouble is shown, and then leaves only from a piece's end" (
  seed: u64,
  kind: Kind,
  surface: Surface,
) {
  var rng = random.new(seed)
  for track in random_tracks(seed) {
    trial = Trial(track, kind, surface, rng.below(marks(Course(track)).size))
    (course, moments) = (trial.scene.course, trial.outcome.moments)
    expect works(trial.outcome)
      == story.events(course, trial.outcome).all(event => not event.is_trouble())
    if not works(trial.outcome) { continue }
    expect trial.outcome.last().position().distance_to(track[track.size - 1].hole.position()) < 1e-8
    for i in 1..moments.size {
      (:rolling(_), :flying(_)) = (moments[i - 1].motion, moments[i].motion) else continue
      at = track.find_where(
        bracket => bracket.hole.position().distance_to(moments[i].position()) < 1e-8
      ) else panic("it left between brackets")
      expect track[at].onward == :gap or (at > 0 and track[at - 1].onward == :gap)
    }
  }
}

// At the tube's mouth, the open track would have to pull with over a quarter of the ball's weight.
test "a release doesn't work if the ball lifts off in the last millimeters before a tube" {
  (text, kind) = each(("A2 C5 G8 G9= K16", Kind.hollow), ("A46= C45 I38 I37= J32", Kind.solid))
  expect not works_from(scene_of(text, 0.005), kind, Spot {})
}
