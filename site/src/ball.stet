// A ball at one instant of its run.
import ./course { Section, Spot }
import ./energy { Energy, Kind, in_meters, speed_of }
import ./vector { Vector }

// In meters. It's the size of a table tennis ball.
pub const radius = 0.02

// A ball on the track, whether it grips or skids.
pub data Roll {
  spot: Spot,
  is_forward: Bool = true,
  // The times that it has come to a dead stop and turned back, since it last landed.
  turns: Size = 0,
  // The wall that it was last on, given as an edge's face is.
  side: F64 = 1.0,
  // While it skids, the sense of its spin, given as a flight's is.
  skid: F64? = none,
  // Whether it has skidded at any time in its run.
  has_skidded: Bool = false,
}

// `spin_sense` is 1 for counterclockwise and -1 for clockwise. A ball has clipped the track if
// it has bounced off a rail's back or its tip.
pub data Flight {
  heading: Vector,
  spin_sense: F64,
  began: F64,
  is_from_end: Bool,
  has_clipped: Bool = false,
  has_skidded: Bool = false,
  // Flying out of a loop, this is the track that it passes beside and can't touch.
  beside: Section = Section {},
}

pub type Ending = finished | stalled | jammed | floored | stranded

pub type Motion = rolling(Roll) | flying(Flight) | ended(Ending)

// `angle` is how far the ball has turned, counterclockwise and in radians.
pub data Ball {
  kind: Kind,
  time: F64 = 0.0,
  x: F64,
  angle: F64 = 0.0,
  energy: Energy,
  motion: Motion,
}

pub fn Ball.position(self) -> Vector { Vector { x: @x, y: in_meters(@energy.height) } }

pub fn Ball.speed(self) -> F64 { speed_of(@energy.travel) }

// How fast the ball's surface moves around its center. It equals the speed while the ball grips.
pub fn Ball.rim_speed(self) -> F64 { speed_of(@energy.spin) / @kind.inertia.sqrt() }

pub fn Ball.has_skidded(self) -> Bool {
  match @motion {
    :rolling(roll) => roll.has_skidded
    :flying(flight) => flight.has_skidded
    :ended(_) => false
  }
}

pub fn Ball.ended(self, ending: Ending) -> Ball { Ball { ..self, motion: :ended(ending) } }

pub fn Roll.way(self) -> F64 {
  if @is_forward { 1.0 } else { -1.0 }
}

// The sense of the spin that would roll the ball the way that it's going, on the wall that it's on.
pub fn Roll.rolling_sense(self) -> F64 { -@side * @way() }

pub fn Roll.spin_sense(self) -> F64 { @skid else @rolling_sense() }

// The fraction of its edge that the ball is heading for.
pub fn Roll.end(self) -> F64 {
  if @is_forward { 1.0 } else { 0.0 }
}
