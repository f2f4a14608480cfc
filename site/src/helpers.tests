import random
import ./ball { Ball }
import ./course { Course, Spot }
import ./energy { Kind }
import ./layout { Layout, Surface }
import ./notation
import ./pegboard { Hole, hole_at, hole_named }
import ./rails { has_rail, rail_point }
import ./release
import ./run { Run, Scene }
import ./track { Bracket, Span, can_hang, max_brackets }
import ./vector { Vector }

pub fn hole(name: Str) -> Hole { hole_named(name) else panic("there's no such hole") }

pub fn read_wall(text: Str) -> Layout { notation.read(text) else panic("the wall can't be read") }

// Reads brackets as a wall has them, such as "A1-C5t-D9g-F12-F20", or any part of such a track.
pub fn brackets(text: Str) -> List<Bracket> {
  notation.read_brackets(text.split('-').list()) else panic("the brackets can't be read")
}

pub fn scene_of(text: Str, resistance: F64 = 0.0) -> Scene {
  Scene(Course(brackets(text)), resistance)
}

// A run from a track's first bracket.
pub fn run_on(text: Str, kind: Kind = :solid, resistance: F64 = 0.0) -> Run {
  run.release(scene_of(text, resistance), kind, Spot {})
}

// Generated numbers crowd at the ends of their ranges, so the track is drawn from a seed.
pub fn wild_track(seed: u64) -> List<Bracket> {
  var rng = random.new(seed), made = List<Bracket>()
  for index in 0..3 + rng.below(8) {
    hole = Hole { column: 1 + rng.below(48), row: if index == 0 { 1 } else { 2 + rng.below(25) } }
    if made.all(bracket => bracket.hole != hole) { made.push(Bracket { hole }) }
  }

  with_spans(made, () => mostly_open(edit rng))
}

// Few balls finish a wild track. This one wanders down and across, as a real one would.
fn downhill_track(seed: u64) -> List<Bracket> {
  var rng = random.new(seed), made = List<Bracket>()
  var column = 1 + rng.below(5), row = 1
  is_leftward = rng.below(2) == 0
  for _ in 0..3 + rng.below(10) {
    hole = hole_at(if is_leftward { 49 - column } else { column }, row) else break
    if made.all(bracket => bracket.hole != hole) { made.push(Bracket { hole }) }
    column += rng.below(12) - 1
    row = (row + rng.below(9) - 2).clamp(1, 26)
  }

  with_spans(made, () => mostly_open(edit rng))
}

// A tube all the way, with hills and turns enough to throw a ball from wall to wall.
fn tube_track(seed: u64) -> List<Bracket> {
  var rng = random.new(seed), made = List<Bracket>()
  var column = 1 + rng.below(5), row = 1
  for index in 0..4 + rng.below(6) {
    hole = hole_at(column, row) else break
    if made.all(bracket => bracket.hole != hole) { made.push(Bracket { hole, onward: :tube }) }
    column += rng.below(11) - 1
    row = (row + if index == 0 { 4 + rng.below(12) } else { rng.below(13) - 6 }).clamp(1, 24)
  }

  made
}

// Gives each stretch the span that's picked for it, or leaves it open if a piece would hang loose.
pub fn with_spans(take made: List<Bracket>, pick: fn() -> Span) -> List<Bracket> {
  for index in 0..made.size - 1 {
    made[index].onward = pick()
    if not can_hang(made) { made[index].onward = :open }
  }

  made
}

fn mostly_open(edit rng: random.Rng) -> Span {
  [Span.open, :open, :open, :tube, :gap][rng.below(5)]
}

pub fn random_tracks(seed: u64) -> List<List<Bracket>> {
  [wild_track(seed), downhill_track(seed), tube_track(seed)].filter(track => can_hang(track))
}

// A measured surface can have any resistance from 0 to 0.2. The track's holes pick one, so that a
// failure can be run again.
pub fn resistance_on(track: [Bracket], surface: Surface) -> F64 {
  pick = track.sum(bracket => Int(bracket.hole.column))
  surface.resistance else [0.0, 0.0017, 0.0287, 0.1, 0.1529, 0.2][pick % 6]
}

// A run, and the scene that it's in.
pub data Trial { scene: Scene, outcome: Run }

pub fn Trial.new(track: [Bracket], kind: Kind, surface: Surface, mark: Int) -> Trial {
  scene = Scene(Course(track), resistance_on(track, surface))
  Trial { scene, outcome: run.release(scene, kind, release.marks(scene.course)[mark]) }
}

// Runs on random tracks, from the first bracket and from a random mark.
pub fn random_trials(seed: u64, kind: Kind, surface: Surface) -> List<Trial> {
  var rng = random.new(seed)
  random_tracks(seed).flat_map(track => {
    marks = [0, rng.below(release.marks(Course(track)).size)]
    marks.map(mark => Trial(track, kind, surface, mark))
  })
}

// Runs a tape measure from a bracket, along the rail or each tube's longer wall. This is how many
// centimeters it ends from the place on that wall that's beside the mark.
pub fn tape_error(course: Course, mark: Spot, bracket_number: Int, centimeters: Int) -> F64 {
  var left = F64(centimeters) / 100.0
  for bracket in bracket_number - 1..max_brackets {
    stretch = course.edges.filter(edge => edge.bracket == bracket)
    first = stretch.first() else break
    walls = [first.face, -first.face].filter(side => has_rail(first, side)).map(side => {
      (side, stretch.map(edge => (rail_point(edge.from, side), rail_point(edge.to, side))))
    })

    lengths = walls.map(((_, steps)) => steps.sum(((from, to)) => from.distance_to(to)))
    (side, steps) = walls[if lengths.any(length => length > lengths[0] + 1e-9) { 1 } else { 0 }]
    for index, (from, to) in steps {
      // A figure that was rounded up can run a little past its stretch.
      length = from.distance_to(to)
      if left <= length or (index == steps.size - 1 and left <= length + 0.005) {
        end = from + (to - from).direction() * left
        edge = course.edges[mark.edge]
        beside = rail_point(edge.from, side).toward(rail_point(edge.to, side), mark.fraction)
        return 100.0 * end.distance_to(beside)
      }

      left -= length
    }
  }

  panic("the tape runs off the track")
}

// Whether a step through the air is just what gravity would make of it.
pub fn is_free_fall(before: Ball, after: Ball) -> Bool {
  (:flying(was), :flying(now)) = (before.motion, after.motion) else return false
  (time, start) = (after.time - before.time, was.heading * before.speed())
  end = start - Vector { y: 9.81 * time }
  after.position().distance_to(before.position() + (start + end) * (time / 2.0)) < 1e-8
    and (now.heading * after.speed()).distance_to(end) < 2e-4
    and after.rim_speed() == before.rim_speed()
}

// This tries every rail, so that it doesn't depend on how the code finds a touch.
pub fn is_near_rail(course: Course, point: Vector, reach: F64) -> Bool {
  course.edges.any(edge => {
    [1.0, -1.0].any(side => {
      (from, to) = (rail_point(edge.from, side), rail_point(edge.to, side))
      part = (point - from).dot(to - from) / max((to - from).dot(to - from), 1e-18)
      has_rail(edge, side) and point.distance_to(from.toward(to, part.clamp(0.0, 1.0))) < reach
    })
  })
}
