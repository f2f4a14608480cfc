// The things in a run that someone watching would point at.
import ./ball { Ball, Ending }
import ./course { Course }
import ./pegboard { nearest_hole }
import ./run { Run }
import ./vector { Vector }

pub type Happening =
  | jumps
  | flies_off
  | drops_off
  | clips
  | lands
  | skids
  | stalls
  | rolls_back
  | turns_back
  | ends(Ending?)

// `moment` is the ball's index among its run's moments.
pub data Event { happening: Happening, ball: Ball, moment: Int }

// In `plot`, each event follows from the one before, and the last is how the run ends. A skid can
// come between any two, or after the stall that ends a run, so it's kept apart until it's told.
pub type Story { plot: List<Event>, first_skid: Event? }

pub fn Story.new(course: Course, outcome: Run) -> Story {
  plot = events_on_the_way(course, outcome).map(event => in_hindsight(event, outcome))
  Story { plot: with_ending(plot, outcome), first_skid: first_skid(outcome) }
}

// All that's told, in order.
pub fn Story.events(self) -> List<Event> {
  skid = @first_skid else return @plot
  before = @plot.partition_point(event => event.moment <= skid.moment)
  @plot[..before] + [skid] + @plot[before..]
}

pub fn Story.first_trouble(self) -> Event? { @plot.first_where(event => event.is_trouble()) }

pub fn Story.end(self) -> Event { @plot.last() else panic("every story has an end") }

// The least that's told of a run: its first mishap, or else how it begins, and how it ends.
pub fn Story.highlights(self) -> List<Event> { [@first_trouble() else @events()[0], @end()] }

// The path of each flight in the story's run, from its take-off to its landing.
pub fn Story.flights(self, outcome: Run) -> List<List<Vector>> {
  var paths = List<List<Vector>>()
  for index, event in @plot {
    if event.happening is not :jumps | :flies_off | :drops_off { continue }
    end = @plot[index + 1..].first_where(later => later.happening != :clips) else continue
    paths.push(outcome.moments[event.moment..=end.moment].map(ball => ball.position()))
  }

  paths
}

// Each change in how the ball moves, but for those that nobody watching would count.
fn events_on_the_way(course: Course, outcome: Run) -> List<Event> {
  var found = List<Event>()
  for moment in 1..outcome.moments.size {
    ball = outcome.moments[moment]
    happening = between(course, outcome.moments[moment - 1], ball) else continue
    if is_skim(found, happening, ball) {
      _ = found.pop()
      continue
    }

    if is_rocking(found, happening, outcome.moments[moment..]) { continue }
    if is_dead_stop(found, happening, ball) { _ = found.pop() }
    found.push(Event { happening, ball, moment })
  }

  found
}

fn between(course: Course, before: Ball, after: Ball) -> Happening? {
  match (before.motion, after.motion) {
    (:rolling(_), :flying(flight)) if flight.is_from_end => :jumps
    (:rolling(roll), :flying(_)) => {
      faces_up = course.edges[roll.spot.edge].normal(course.at(roll.spot)).y >= 0.0
      if faces_up { :flies_off } else { :drops_off }
    }
    (:flying(was), :flying(now)) if now.has_clipped and not was.has_clipped => :clips
    (:flying(_), :rolling(_)) => :lands

    (:rolling(was), :rolling(now)) if now.is_forward != was.is_forward => if now.is_forward {
      :turns_back
    } else {
      :stalls
    }
    else => none
  }
}

// A ball that skims the track for less than this many seconds is still in the same flight.
const skim_time = 0.02

fn is_skim(found: [Event], happening: Happening, ball: Ball) -> Bool {
  [.., left, landed] = found else return false
  happening is :flies_off | :drops_off
    and left.happening is :flies_off | :drops_off
    and ball.time - landed.ball.time < skim_time
}

// A ball that lands on a switchback rolls the wrong way at first, and turns back. It only stalls
// when it stops on its way to the finish and gets no further, as a spinning one still can. Its
// other turns are rocking.
fn is_rocking(found: [Event], happening: Happening, onward: [Ball]) -> Bool {
  match happening {
    :turns_back => found.last()?.happening != :lands
    :stalls => found.last()?.happening == :stalls or gets_further(onward)
    else => false
  }
}

// Whether a skidding ball gets past the place that it starts from, before it next leaves the track.
fn gets_further(onward: [Ball]) -> Bool {
  :rolling(start) = onward[0].motion else return false
  if start.skid is none { return false }
  for ball in onward {
    :rolling(roll) = ball.motion else break
    if (roll.spot.edge, roll.spot.fraction) > (start.spot.edge, start.spot.fraction) { return true }
  }

  false
}

// A ball that stalls at the instant that it turns has only come to rest.
fn is_dead_stop(found: [Event], happening: Happening, ball: Ball) -> Bool {
  turn = found.last() else return false
  happening == :stalls and turn.happening == :turns_back and turn.ball.time == ball.time
}

// Not every stop is a stall. A ball that's let go on an uphill mark does start, but the wrong way.
// One that goes on to finish was only changing direction, to leave its piece backward.
fn in_hindsight(event: Event, outcome: Run) -> Event {
  if event.happening != :stalls { return event }
  if event.ball.time == 0.0 and outcome.last().time > 0.0 {
    return Event { ..event, happening: :rolls_back }
  }

  if outcome.ending() == :finished { Event { ..event, happening: :turns_back } } else { event }
}

// A stalled run is told as far as its first stall. After that the ball only rocks in a dip.
fn with_ending(plot: [Event], outcome: Run) -> List<Event> {
  if outcome.ending() == :stalled and plot.last()?.happening == :stalls { return plot }
  moment = outcome.moments.size - 1
  plot + [Event { happening: :ends(outcome.ending()), ball: outcome.last(), moment }]
}

// A skid is told at the moment before the first that has it on record.
fn first_skid(outcome: Run) -> Event? {
  moment = (try outcome.moments.find_where(ball => ball.has_skidded())) - 1
  Event { happening: :skids, ball: outcome.moments[moment], moment }
}

pub fn Event.is_trouble(self) -> Bool {
  @happening is not :jumps | :lands | :skids | :turns_back | :ends(some(:finished))
}

pub fn Event.words(self) -> Text {
  place = nearest_hole(@ball.position()).name()
  match @happening {
    :jumps => "Jumps from {place}"
    :flies_off => "Flies off at {place}"
    :drops_off => "Falls off at {place}"
    :clips => "Clips the track at {place}"
    :lands => "Lands at {place}"
    :skids => "Skids at {place}"
    :turns_back => "Turns back at {place}"
    :rolls_back => "Rolls back from {place}"
    :stalls if @ball.time == 0.0 => "Won't start from {place}"
    :stalls | :ends(some(:stalled)) => "Stalls at {place}"
    :ends(some(:finished)) => "Finishes at {place}"
    :ends(some(:jammed)) => "Jams in the bend at {place}"
    :ends(some(:stranded)) => "Lodges behind the track at {place}"
    :ends(some(:floored)) => "Hits the floor {floor_place(@ball)}"
    :ends(none) => "Is still going at {place}"
  }
}

fn floor_place(ball: Ball) -> Text {
  if ball.x < 0.0 {
    return "{(-ball.x * 100.0).to_fixed(0)} cm left of the board"
  }

  beyond = ball.x - pegboard.width
  if beyond > 0.0 {
    return "{(beyond * 100.0).to_fixed(0)} cm right of the board"
  }

  "at column {nearest_hole(ball.position()).column}"
}
