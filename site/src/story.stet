// The things in a run that someone watching would point at.
import ./ball { Ball, Ending }
import ./course { Course }
import ./pegboard { nearest_hole }
import ./run { Run }

pub type Happening =
  | jumps
  | flies_off
  | drops_off
  | clips
  | lands
  | skids
  | stalls
  | rolls_back
  | turns_back
  | ends(Ending?)

// `moment` is the ball's index among its run's moments.
pub data Event { happening: Happening, ball: Ball, moment: Int }

// A ball that skims the track for less than this many seconds is still in the same flight.
const skim_time = 0.02

pub fn events(course: Course, outcome: Run) -> List<Event> {
  var found = List<Event>()
  for moment in 1..outcome.moments.size {
    ball = outcome.moments[moment]
    happening = between(course, outcome.moments[moment - 1], ball) else continue
    if is_skim(found, happening, ball) {
      _ = found.pop()
      continue
    }

    if is_rocking(found, happening, outcome.moments[moment..]) { continue }
    if is_dead_stop(found, happening, ball) { _ = found.pop() }
    found.push(Event { happening, ball, moment })
  }

  for edit event in found {
    if event.happening != :stalls { continue }

    // A ball that's let go on an uphill mark does start, but the wrong way. One that goes on to
    // finish was only changing direction, to leave its piece backward.
    if event.ball.time == 0.0 and outcome.last().time > 0.0 {
      event.happening = :rolls_back
    } else if outcome.ending() == :finished {
      event.happening = :turns_back
    }
  }

  // The first stall is the one to show. After it the ball only rocks in a dip.
  if outcome.ending() != :stalled or found.last()?.happening != :stalls {
    moment = outcome.moments.size - 1
    found.push(Event { happening: :ends(outcome.ending()), ball: outcome.last(), moment })
  }

  // The first skid is put in afterward, since the rules above go by the event before.
  if outcome.moments.find_where(ball => ball.has_skidded()) is some(after) {
    skid = Event { happening: :skids, ball: outcome.moments[after - 1], moment: after - 1 }
    found.insert(found.partition_point(event => event.moment < after), skid)
  }

  found
}

fn between(course: Course, before: Ball, after: Ball) -> Happening? {
  match (before.motion, after.motion) {
    (:rolling(_), :flying(flight)) if flight.is_from_end => :jumps
    (:rolling(roll), :flying(_)) => {
      faces_up = course.edges[roll.spot.edge].normal(course.at(roll.spot)).y >= 0.0
      if faces_up { :flies_off } else { :drops_off }
    }
    (:flying(was), :flying(now)) if now.has_clipped and not was.has_clipped => :clips
    (:flying(_), :rolling(_)) => :lands

    (:rolling(was), :rolling(now)) if now.is_forward != was.is_forward => if now.is_forward {
      :turns_back
    } else {
      :stalls
    }
    else => none
  }
}

fn is_skim(found: [Event], happening: Happening, ball: Ball) -> Bool {
  [.., left, landed] = found else return false
  happening is :flies_off | :drops_off
    and left.happening is :flies_off | :drops_off
    and ball.time - landed.ball.time < skim_time
}

// A ball that lands on a switchback rolls the wrong way at first, and turns back. It only stalls
// when it stops on its way to the finish and gets no further, as a spinning one still can. Its
// other turns are rocking.
fn is_rocking(found: [Event], happening: Happening, onward: [Ball]) -> Bool {
  match happening {
    :turns_back => found.last()?.happening != :lands
    :stalls => found.last()?.happening == :stalls or gets_further(onward)
    else => false
  }
}

// Whether a skidding ball gets past the place that it starts from, before it next leaves the track.
fn gets_further(onward: [Ball]) -> Bool {
  :rolling(start) = onward[0].motion else return false
  if start.skid is none { return false }
  for ball in onward {
    :rolling(roll) = ball.motion else break
    if (roll.spot.edge, roll.spot.fraction) > (start.spot.edge, start.spot.fraction) { return true }
  }

  false
}

// A ball that stalls at the instant that it turns has only come to rest.
fn is_dead_stop(found: [Event], happening: Happening, ball: Ball) -> Bool {
  turn = found.last() else return false
  happening == :stalls and turn.happening == :turns_back and turn.ball.time == ball.time
}

pub fn Event.is_trouble(self) -> Bool {
  @happening is not :jumps | :lands | :skids | :turns_back | :ends(some(:finished))
}

pub fn Event.words(self) -> Text {
  place = nearest_hole(@ball.position()).name()
  match @happening {
    :jumps => "Jumps from {place}"
    :flies_off => "Flies off at {place}"
    :drops_off => "Falls off at {place}"
    :clips => "Clips the track at {place}"
    :lands => "Lands at {place}"
    :skids => "Skids at {place}"
    :turns_back => "Turns back at {place}"
    :rolls_back => "Rolls back from {place}"
    :stalls if @ball.time == 0.0 => "Won't start from {place}"
    :stalls | :ends(some(:stalled)) => "Stalls at {place}"
    :ends(some(:finished)) => "Finishes at {place}"
    :ends(some(:jammed)) => "Jams in the bend at {place}"
    :ends(some(:stranded)) => "Lodges behind the track at {place}"
    :ends(some(:floored)) => "Hits the floor {floor_place(@ball)}"
    :ends(none) => "Is still going at {place}"
  }
}

fn floor_place(ball: Ball) -> Text {
  if ball.x < 0.0 {
    return "{(-ball.x * 100.0).to_fixed(0)} cm left of the board"
  }

  beyond = ball.x - pegboard.width
  if beyond > 0.0 {
    return "{(beyond * 100.0).to_fixed(0)} cm right of the board"
  }

  "at column {nearest_hole(ball.position()).column}"
}
