// Times that staff took on a test ramp, and the rolling resistances that they give.
import ./energy { Kind, gravity }
import ./pegboard { Hole, pitch }

pub const max_times = 5

// In hundredths of a second.
pub type Time = Int where 50 <= it <= 2000

// A hand on a stopwatch can be out by this many hundredths.
const slack = 10

// A ball races at its likely resistance, and a safe release has to work at the other two as well.
pub data Resistances { least: F64, likely: F64, most: F64 }

// Why a measurement is refused. `quickest` is the time of a ball with no rolling loss, in seconds.
pub type Fault =
  | does_not_fall
  | too_short
  | too_steep
  | no_times
  | too_many_times
  | too_quick(kind: Kind, quickest: F64)

// A straight ramp. It only hangs while it's timed, so it takes no holes on the wall.
pub data Ramp { top: Hole, bottom: Hole }

// These two are counted in holes.
fn Ramp.across(self) -> Int { (Int(@bottom.column) - @top.column).abs() }
fn Ramp.drop(self) -> Int { Int(@bottom.row) - @top.row }

// The square of the ramp's length, in meters.
fn Ramp.length_squared(self) -> F64 {
  F64(@across() * @across() + @drop() * @drop()) * (pitch * pitch)
}

// The drop that would take a ball down a ramp this long in one second, if it lost nothing. In t
// seconds it takes 1/t² of that.
fn Ramp.drop_for_a_second(self, kind: Kind) -> F64 {
  2.0 * @length_squared() * (1.0 + kind.inertia) / gravity
}

// The resistance that gives this time. Rolling costs that much height for each meter across, and
// has taken whatever drop the time didn't need. It's negative for a time that no ball could make.
fn Ramp.resistance_for(self, kind: Kind, hundredths: F64) -> F64 {
  seconds = hundredths / 100.0
  (F64(@drop()) * pitch - @drop_for_a_second(kind) / (seconds * seconds)) / (F64(@across()) * pitch)
}

fn mean(times: [Time]) -> F64 { F64(times.sum(time => Int(time))) / F64(times.size) }

pub type Measurement {
  pub readonly ramp: Ramp,
  pub readonly solid: List<Time>,
  pub readonly hollow: List<Time>,
}

pub fn Measurement.new(ramp: Ramp, solid: [Time], hollow: [Time]) -> Measurement {
  (across, drop) = (ramp.across(), ramp.drop())
  if drop <= 0 { fail Fault.does_not_fall }
  if across * across + drop * drop < 20 * 20 { fail Fault.too_short }
  if 5 * drop > across { fail Fault.too_steep }
  if solid.is_empty() and hollow.is_empty() { fail Fault.no_times }
  check_times(ramp, :solid, solid)
  check_times(ramp, :hollow, hollow)
  Measurement { ramp, solid, hollow }
}

fn check_times(ramp: Ramp, kind: Kind, times: [Time]) {
  if times.size > max_times { fail Fault.too_many_times }
  if times.is_empty() or ramp.resistance_for(kind, mean(times)) >= 0.0 { return }
  fail Fault.too_quick(kind, (ramp.drop_for_a_second(kind) / (F64(ramp.drop()) * pitch)).sqrt())
}

pub fn Measurement.times(self, kind: Kind) -> [Time] {
  match kind {
    :solid => @solid
    :hollow => @hollow
  }
}

// The ball whose resistances this one has: itself, or the other if it wasn't timed.
pub fn Measurement.lender(self, kind: Kind) -> Kind {
  if @solid.is_empty() { :hollow } else if @hollow.is_empty() { :solid } else { kind }
}

pub fn Measurement.resistances(self, kind: Kind) -> Resistances {
  timed = @lender(kind)
  times = @times(timed)
  quickest = times.min() else panic("neither ball was timed")
  slowest = times.max() else panic("neither ball was timed")
  Resistances {
    least: max(@ramp.resistance_for(timed, F64(quickest - slack)), 0.0),
    likely: @ramp.resistance_for(timed, mean(times)),
    most: @ramp.resistance_for(timed, F64(slowest + slack)),
  }
}
