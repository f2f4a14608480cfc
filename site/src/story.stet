// The things in a run that someone watching would point at.
import ./ball { Ball, Ending }
import ./course { Course }
import ./pegboard { nearest_hole }
import ./run { Run }

pub type Happening =
  | jumps
  | flies_off
  | drops_off
  | clips
  | lands
  | stalls
  | rolls_back
  | turns_back
  | ends(Ending?)

// `moment` is the ball's index among its run's moments.
pub data Event { happening: Happening, ball: Ball, moment: Int }

// A ball that skims the track for less than this many seconds is still in the same flight.
const skim_time = 0.02

pub fn events(course: Course, outcome: Run) -> List<Event> {
  var found = List<Event>()
  for moment in 1..outcome.moments.size {
    ball = outcome.moments[moment]
    happening = between(course, outcome.moments[moment - 1], ball) else continue
    if is_skim(found, happening, ball) {
      _ = found.pop()
      continue
    }

    if is_dead_stop(found, happening, ball) { _ = found.pop() }
    found.push(Event { happening, ball, moment })
  }

  for edit event in found {
    if event.happening != :stalls { continue }

    // A ball that's let go on an uphill mark does start, but the wrong way. One that goes on to
    // finish was only changing direction, to leave its piece backward.
    if event.ball.time == 0.0 and outcome.last().time > 0.0 {
      event.happening = :rolls_back
    } else if outcome.ending() == :finished {
      event.happening = :turns_back
    }
  }

  // The first stall is the one to show. After it the ball only rocks in a dip.
  if outcome.ending() != :stalled or found.last()?.happening != :stalls {
    moment = outcome.moments.size - 1
    found.push(Event { happening: :ends(outcome.ending()), ball: outcome.last(), moment })
  }

  found
}

fn between(course: Course, before: Ball, after: Ball) -> Happening? {
  match (before.motion, after.motion) {
    (:rolling(_), :flying(flight)) if flight.is_from_end => :jumps
    (:rolling(roll), :flying(_)) => {
      faces_up = course.edges[roll.spot.edge].normal(course.at(roll.spot)).y >= 0.0
      if faces_up { :flies_off } else { :drops_off }
    }
    (:flying(was), :flying(now)) if now.has_clipped and not was.has_clipped => :clips
    (:flying(_), :rolling(_)) => :lands

    // A ball that lands on a switchback rolls the wrong way at first. It only stalls when it stops
    // on its way to the finish, and any turns after that are rocking.
    (:rolling(was), :rolling(now)) if now.turns > was.turns => match now.is_forward {
      true if now.turns == 1 => :turns_back
      false if now.turns <= 2 => :stalls
      else => none
    }
    else => none
  }
}

fn is_skim(found: [Event], happening: Happening, ball: Ball) -> Bool {
  [.., left, landed] = found else return false
  happening is :flies_off | :drops_off
    and left.happening is :flies_off | :drops_off
    and ball.time - landed.ball.time < skim_time
}

// A ball that stalls at the instant that it turns has only come to rest.
fn is_dead_stop(found: [Event], happening: Happening, ball: Ball) -> Bool {
  turn = found.last() else return false
  happening == :stalls and turn.happening == :turns_back and turn.ball.time == ball.time
}

pub fn Event.is_trouble(self) -> Bool {
  @happening is not :jumps | :lands | :turns_back | :ends(some(:finished))
}

pub fn Event.words(self) -> Text {
  place = nearest_hole(@ball.position()).name()
  match @happening {
    :jumps => "Jumps from {place}"
    :flies_off => "Flies off at {place}"
    :drops_off => "Falls off at {place}"
    :clips => "Clips the track at {place}"
    :lands => "Lands at {place}"
    :turns_back => "Turns back at {place}"
    :rolls_back => "Rolls back from {place}"
    :stalls if @ball.time == 0.0 => "Won't start from {place}"
    :stalls | :ends(some(:stalled)) => "Stalls at {place}"
    :ends(some(:finished)) => "Finishes at {place}"
    :ends(some(:jammed)) => "Jams in the bend at {place}"
    :ends(some(:stranded)) => "Lodges behind the track at {place}"
    :ends(some(:floored)) => "Hits the floor {floor_place(@ball)}"
    :ends(none) => "Is still going at {place}"
  }
}

fn floor_place(ball: Ball) -> Text {
  if ball.x < 0.0 {
    return "{(-ball.x * 100.0).to_fixed(0)} cm left of the board"
  }

  beyond = ball.x - pegboard.width
  if beyond > 0.0 {
    return "{(beyond * 100.0).to_fixed(0)} cm right of the board"
  }

  "at column {nearest_hole(ball.position()).column}"
}
