import random
import ./helpers { Trial, brackets, random_tracks, resistance_on, run_on, scene_of }
import ./layout { Surface }
import ./pegboard { Hole }
import ./story { Story }
import ./track { Bracket, Span }
import ./vector { Vector }

fn lowest_height(scene: Scene, kind: Kind) -> F64? {
  spots = marks(scene.course)
  mark = try lowest_mark(scene.course, spots, spots.map(spot => works_from(scene, kind, spot)))
  scene.course.at(spots[mark]).position.y
}

expect mark_ranges([true, true, false, true, false]) == [(0, 1), (3, 3)]
expect mark_ranges([false]) == []

test "marks are a centimeter apart, and stop short of the first piece's end" {
  course = scene_of("A1-G9g-M12-P30").course
  expect marks(course).size == 50
  for mark, spot in marks(course) {
    expect course.at(spot).position.y.is_near(1.3 - 0.006 * F64(mark), 1e-9)
  }
}

fn mark_positions(text: Str) -> List<Vector> {
  course = scene_of(text).course
  marks(course).map(spot => course.at(spot).position)
}

test "marks go through a sag to the bracket before a climb, and a rising track has only its start" {
  [.., before, last] = mark_positions("K1-U20-K39-Z48") else panic("there are too few")
  expect last.y > before.y and last.distance_to(helpers.hole("U20").position()) < 0.01
  expect mark_positions("K1-A20-Z48").size == 1
}

test "marks go on into a climb for as long as it falls, and not past its crest" {
  points = mark_positions("K1-U15-T30-Z48").filter(point => point.x > 0.75)
  expect points.size > 10 and every i in 1..points.size { points[i].y < points[i - 1].y }
}

test "marks cover a level stretch, and stop where a sag meets the floor" {
  expect mark_positions("M1-M11").size == 50
  [.., last] = mark_positions("A1-Z10-Z40") else panic("there are none")
  expect 0.02 <= last.y < 0.03 and last.x < 0.6
}

// How many edges the release zone has, worked out a stretch at a time from the holes.
fn edges_in_zone(track: [Bracket], course: Course) -> Int {
  var last = 0
  while last + 1 < track.size
      and track[last].onward != :gap
      and track[last + 1].hole.row >= track[last].hole.row {
    last += 1
  }

  var size = course.edges.count(edge => edge.bracket < last)
  while track[last].onward != :gap
      and course.edges.get(size) is some(edge)
      and edge.to.position.y < edge.from.position.y {
    size += 1
  }

  course.edges[..size].find_where(edge => edge.to.position.y < 0.02) else size
}

fn expect_marks_to_the_foot(track: [Bracket]) {
  course = Course(track)
  spots = marks(course)
  var along = 0.0, passed = 0
  for mark in 1..spots.size {
    spot = spots[mark]
    along += course.edges[passed..spot.edge].sum(edge => edge.length)
    passed = spot.edge
    expect (along + spot.fraction * course.edges[spot.edge].length).is_near(F64(mark) / 100.0, 1e-8)
  }

  length = course.edges[..edges_in_zone(track, course)].sum(edge => edge.length)
  expect spots.size == max(((length - 1e-9) * 100.0).ceil().to_int_clamped(), 1)
}

// Its holes never go up, but their spacing is so uneven that the track bows and sags between them.
fn falling_track(seed: u64) -> List<Bracket> {
  var rng = random.new(seed), made = List<Bracket>()
  var column = 1, row = 1 + rng.below(16)
  for _ in 0..3 + rng.below(3) {
    made.push(Bracket { hole: Hole { column, row }, onward: Span.all[rng.below(4) / 3] })
    column += 1 + rng.below(8)
    row = min(row + [0, 1, 2, 9][rng.below(4)], 26)
  }

  made
}

test "on any track, there's a mark at each centimeter of the release zone, and nowhere else" (
  seed: u64,
) {
  for track in random_tracks(seed) + [falling_track(seed)] { expect_marks_to_the_foot(track) }
}

// This lets the ball go at each centimeter of the track, without asking where the marks are.
test "where the holes never go up, no release that works is lower than the one reported" (
  seed: u64,
  kind: Kind,
  surface: Surface,
) {
  set_time_limit(120s)

  track = falling_track(seed)
  scene = Scene(Course(track), resistance_on(track, surface))
  var heights = List<F64>(), along = 0.0, mark = 0
  for index, edge in scene.course.edges {
    if edge.to.position.y < 0.02 { break }
    while F64(mark) / 100.0 < along + edge.length - 1e-9 {
      spot = Spot { edge: index, fraction: max(F64(mark) / 100.0 - along, 0.0) / edge.length }
      if works_from(scene, kind, spot) { heights.push(scene.course.at(spot).position.y) }
      mark += 1
    }

    along += edge.length
  }

  expect lowest_height(scene, kind) == heights.min()
}

// Each stretch of a slope drops a row, so none is longer than one that crosses the board in each.
test "the marks reach the foot of the longest slope that the board can hold" {
  zigzag = List.filled_by(26, row => "{pegboard.row_letter(row + 1)}{1 + 47 * (row % 2)}")
  track = brackets(each("A1-M44-Y1", zigzag.join("-")))
  expect Course(track).edges.all(edge => edge.to.position.y < edge.from.position.y)
  expect_marks_to_the_foot(track)
}

test "of the marks that work, the one reported is the lowest and not just the last" {
  course = scene_of("K1-U20-K39-Z48").course
  spots = marks(course)
  verdicts = List.filled_by(spots.size, mark => mark == 0 or mark >= spots.size - 2)
  expect lowest_mark(course, spots, verdicts) == spots.size - 2
}

test "with no losses, the lowest release is just above the finish of a dip" {
  height =
    lowest_height(scene_of("A1-U20-K39"), each(Kind.solid, Kind.hollow)) else panic("none works")
  expect 0.8 <= height < 0.81
}

test "no release works if the finish is above the start" {
  expect lowest_height(scene_of("K1-U20-A39"), :solid) is none
}

test "a ball that flies off a crest doesn't work, though it finishes, and one that jumps a gap does" {
  over_crest = run_on("A1-P10-N16-T22-V48")
  expect over_crest.ending() == :finished and not works(over_crest)
  expect works_from(scene_of("A1-G9g-Q12-Q40"), :solid, Spot {})
}

test "a ball that bounces off a landing's tip doesn't work, though it finishes" {
  scene = scene_of("A1-G9g-Q16-T40", 0.005)
  lucky = run.release(scene, :solid, marks(scene.course)[6])
  expect lucky.ending() == :finished and not works(lucky)
}

test "a slow ball that tips over an open end and drops onto the next piece works" {
  expect works_from(scene_of("A1-B31g-E28-K48", 0.0325), :solid, Spot {})
}

// This goes by the holes, where the claims go by the marks on a course's edges.
fn expect_works_as_told(track: [Bracket], trial: Trial) {
  (course, moments) = (trial.scene.course, trial.outcome.moments)
  expect works(trial.outcome)
    == Story(course, trial.outcome).events().all(event => not event.is_trouble())
  if not works(trial.outcome) { return }
  expect trial.outcome.last().position().distance_to(track[track.size - 1].hole.position()) < 1e-8
  for i in 1..moments.size {
    (:rolling(_), :flying(_)) = (moments[i - 1].motion, moments[i].motion) else continue
    at = track.find_where(
      bracket => bracket.hole.position().distance_to(moments[i].position()) < 1e-8
    ) else panic("it left between brackets")
    expect track[at].onward == :gap or (at > 0 and track[at - 1].onward == :gap)
  }
}

test "on any track, a release works if no trouble is shown, and then leaves only from a piece's end" (
  seed: u64,
  kind: Kind,
  surface: Surface,
) {
  var rng = random.new(seed)

  // Few random tracks have a jump that works, so one that does is tried each time.
  for track in random_tracks(seed) + [brackets("A1-G9g-Q12-Q40")] {
    mark = rng.below(marks(Course(track)).size)
    expect_works_as_told(track, Trial(track, kind, surface, mark))
  }
}

// At the tube's mouth, the open track would have to pull with over a quarter of the ball's weight.
test "a release doesn't work if the ball lifts off in the last millimeters before a tube" {
  (text, kind) = each(("A2-C5-G8-G9t-K16", Kind.hollow), ("A46t-C45-I38-I37t-J32", Kind.solid))
  expect not works_from(scene_of(text, 0.005), kind, Spot {})
}
