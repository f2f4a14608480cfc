// One ball's whole run, from its release to wherever it ends up.
import ./ball { Ball, Ending, Roll, radius }
import ./course { Course, Spot }
import ./energy { Energy, Kind, follows, head_of }
import ./flight
import ./rails { Rails }
import ./rolling
import ./support { has_run_out, is_truly_told, needs_pull }

// A run is followed for this many seconds at most, and this many steps.
pub const time_limit = 30.0
const step_limit = 60_000

// What a ball has to deal with. It meets only its own track, since each stands at its own distance
// from the wall.
pub data Scene { course: Course, rails: Rails, resistance: F64 }

pub fn Scene.new(course: Course, resistance: F64) -> Scene {
  Scene { course, rails: Rails(course), resistance }
}

pub type Run { pub readonly moments: List<Ball> }
  claim @moments.size >= 1
  // The ball never gains energy, from any moment to any later one.
  claim every later in 0..@moments.size {
    every earlier in 0..later { follows(@moments[earlier].energy, @moments[later].energy) }
  }

pub fn release(scene: Scene, kind: Kind, spot: Spot) -> Run {
  claim result.moments[0].energy.motion() == 0

  // No hill, bounce or landing ever takes the ball above its release.
  claim every ball in result.moments { ball.energy.height <= result.moments[0].energy.height }

  // The ball leaves an open track wherever it would have to be pulled to stay on.
  claim every i in 1..result.moments.size {
    if needs_pull(scene.course, result.moments[i - 1]) { result.moments[i].motion is :flying(_) }
  }

  // It leaves nowhere else, but for the end of a piece.
  claim every i in 1..result.moments.size {
    if result.moments[i - 1].motion is :rolling(_) and result.moments[i].motion is :flying(_) {
      needs_pull(scene.course, result.moments[i - 1])
        or has_run_out(scene.course, result.moments[i - 1])
    }
  }

  claim result.moments[0].motion is :rolling(_)
  claim every i in 1..result.moments.size {
    is_truly_told(scene.course, result.moments[i - 1], result.moments[i])
  }

  start = scene.course.at(spot).position
  energy = Energy.at_rest(head_of(start.y))
  var moments: List<Ball> = [Ball { kind, x: start.x, energy, motion: :rolling(Roll { spot }) }]
  for _ in 0..step_limit {
    ball = moments[moments.size - 1]
    if ball.time >= time_limit { break }
    next = match ball.motion {
      :rolling(roll) => rolling.step(scene.course, scene.resistance, ball, roll)
      :flying(path) => flight.step(scene.course, scene.rails, ball, path)
      :ended(_) => break
    }

    moments.push(stopped_by_floor(next))
  }

  Run { moments }
}

// A track may sag to the floor between two low brackets.
fn stopped_by_floor(ball: Ball) -> Ball {
  if ball.motion is :rolling(_) and ball.position().y < radius {
    ball.ended(:floored)
  } else {
    ball
  }
}

pub fn Run.last(self) -> Ball { @moments[@moments.size - 1] }

// This is none if the ball was still going at the time limit.
pub fn Run.ending(self) -> Ending? {
  if @last().motion is :ended(ending) { ending } else { none }
}
