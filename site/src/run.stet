// One ball's whole run, from its release to wherever it ends up.
import ./ball { Ball, Ending, Roll, radius }
import ./course { Course, Spot, is_sound }
import ./energy { Energy, Kind, follows, head_of }
import ./flight { keeps_flying_pace }
import ./pace { is_on_path, is_placed, is_under_way, keeps_rolling_pace }
import ./rails { Rails }
import ./rolling
import ./rounding { is_within_reach }
import ./support {
  has_run_out, is_pulled_into_tube, is_truly_told, needs_pull, passes_beside_loops,
  skids_by_the_walls,
}

// A run is followed for this many seconds at most, and this many steps.
pub const time_limit = 30.0
const step_limit = 60_000

// What a ball has to deal with. It meets only its own track, since each stands at its own distance
// from the wall.
pub data Scene { course: Course, rails: Rails, resistance: F64 }

pub fn Scene.new(course: Course, resistance: F64) -> Scene {
  Scene { course, rails: Rails(course), resistance }
}

pub type Run { pub readonly moments: List<Ball> }
  claim @moments.size >= 1
  // The ball never gains energy, from any moment to any later one.
  claim every later in 0..@moments.size {
    every earlier in 0..later { follows(@moments[earlier].energy, @moments[later].energy) }
  }

spec fn keeps_pace(scene: Scene, moments: [Ball]) -> Bool {
  every i in 1..moments.size {
    keeps_rolling_pace(scene.course, moments[i - 1], moments[i])
      and keeps_flying_pace(scene.rails, moments[i - 1], moments[i])
  }
}

pub fn release(scene: Scene, kind: Kind, spot: Spot) -> Run {
  // All that the ball starts with is the height of the spot where it's let go.
  claim result.moments[0].energy.motion() == 0 and result.moments[0].energy.lost == 0
  claim result.moments[0].energy.height == head_of(scene.course.at(spot).position.y)

  // No hill, bounce or landing ever takes the ball above its release.
  claim every ball in result.moments { ball.energy.height <= result.moments[0].energy.height }

  // The ball leaves an open track wherever it would have to be pulled to stay on.
  claim every i in 1..result.moments.size {
    if needs_pull(scene.course, result.moments[i - 1]) { result.moments[i].motion is :flying(_) }
  }

  claim every i in 1..result.moments.size {
    not is_pulled_into_tube(scene.course, result.moments[i - 1], result.moments[i])
  }

  // It leaves nowhere else, but for the end of a piece.
  claim every i in 1..result.moments.size {
    if result.moments[i - 1].motion is :rolling(_) and result.moments[i].motion is :flying(_) {
      needs_pull(scene.course, result.moments[i - 1])
        or has_run_out(scene.course, result.moments[i - 1])
    }
  }

  claim result.moments[0].motion is :rolling(_)
  claim every i in 1..result.moments.size {
    is_truly_told(scene.course, result.moments[i - 1], result.moments[i])
  }

  claim result.moments[0].motion is :rolling(roll) and roll.skid is none and not roll.has_skidded
  claim every i in 1..result.moments.size {
    skids_by_the_walls(scene.course, result.moments[i - 1], result.moments[i])
  }

  // A ball that flies out of a loop doesn't land back on its way in.
  claim every i in 1..result.moments.size {
    passes_beside_loops(scene.course, result.moments[i - 1], result.moments[i])
  }

  // The clock and the sideways motion agree with the ledger, at every step.
  spec is_fair_start =
    is_sound(scene.course) and 0.0 <= scene.resistance <= 1.0 and 0.0 <= spot.fraction <= 1.0
  claim result.moments[0].time == 0.0
  claim if is_fair_start {
    every ball in result.moments { is_on_path(scene.course, ball) }
  }

  claim if is_fair_start { keeps_pace(scene, result.moments) }

  proof rounding.is_at_spot(scene.course, spot)
  start = scene.course.at(spot).position
  energy = Energy.at_rest(head_of(start.y))
  var moments: List<Ball> = [Ball { kind, x: start.x, energy, motion: :rolling(Roll { spot }) }]
  for steps in 0..step_limit {
    invariant moments.size == steps + 1
    invariant if is_fair_start {
      every ball in moments { is_placed(scene.course, ball) }
    }

    invariant if is_fair_start {
      moments[steps].time >= 0.0 and is_within_reach(moments[steps].x, steps)
    }

    ball = moments[moments.size - 1]
    if ball.time >= time_limit { break }
    proof rounding.reach_grows(ball.x, ball.x, steps)
    prove if is_fair_start { is_under_way(scene.course, ball) }
    next = match ball.motion {
      :rolling(roll) => rolling.step(scene.course, scene.resistance, ball, roll)
      :flying(path) => flight.step(scene.course, scene.rails, ball, path)
      :ended(_) => break
    }

    proof rounding.is_near_the_board(scene.course, next)
    proof rounding.reach_grows(ball.x, next.x, steps)
    proof stopping_keeps_pace(scene, ball, next)
    moments.push(stopped_by_floor(next))
  }

  Run { moments }
}

// A track may sag to the floor between two low brackets.
fn stopped_by_floor(ball: Ball) -> Ball {
  if ball.motion is :rolling(_) and ball.position().y < radius {
    ball.ended(:floored)
  } else {
    ball
  }
}

proof fn stopping_keeps_pace(scene: Scene, ball: Ball, next: Ball) {
  spec stopped = stopped_by_floor(next)
  claim if is_on_path(scene.course, ball)
      and (ball.motion is not :rolling(_) or keeps_rolling_pace(scene.course, ball, next)) {
    keeps_rolling_pace(scene.course, ball, stopped)
  }

  claim if ball.motion is not :flying(_) or keeps_flying_pace(scene.rails, ball, next) {
    keeps_flying_pace(scene.rails, ball, stopped)
  }

  unfold keeps_rolling_pace
  unfold keeps_flying_pace
}

pub fn Run.last(self) -> Ball { @moments[@moments.size - 1] }

// This is none if the ball was still going at the time limit.
pub fn Run.ending(self) -> Ending? {
  if @last().motion is :ended(ending) { ending } else { none }
}
