// Times that staff took on a test ramp, and the rolling resistances that they give.
import ./energy { Kind, gravity }
import ./pegboard { Hole, pitch }

pub const max_times = 5

// In hundredths of a second.
pub type Time = Int where 50 <= it <= 2000

// A hand on a stopwatch can be out by this many hundredths.
const slack = 10

// A ball races at its likely resistance, and a safe release has to work at the other two as well.
pub data Resistances { least: F64, likely: F64, most: F64 }

// Why a measurement is refused. `quickest` is the time of a ball with no rolling loss, in seconds.
pub type Fault =
  | does_not_fall
  | too_short
  | too_steep
  | no_times
  | too_many_times
  | too_quick(kind: Kind, quickest: F64)

// A straight ramp. It only hangs while it's timed, so it takes no holes on the wall.
pub data Ramp { top: Hole, bottom: Hole }

fn Ramp.columns(self) -> Int { (Int(@bottom.column) - @top.column).abs() }
fn Ramp.rows(self) -> Int { Int(@bottom.row) - @top.row }

// How far a ramp goes across and down, in meters.
data Slope { across: F64, drop: F64 }

fn Ramp.slope(self) -> Slope {
  claim result.across == F64((Int(@bottom.column) - @top.column).abs()) * 0.05
  claim result.drop == F64(Int(@bottom.row) - @top.row) * 0.05
  claim if is_fit(self) { is_gentle(result) }

  Slope { across: F64(@columns()) * pitch, drop: F64(@rows()) * pitch }
}

// What the claims about floats need to know of a ramp that's fit.
spec fn is_gentle(slope: Slope) -> Bool {
  0.9 <= slope.across <= 2.4 and 0.04 <= slope.drop <= 0.5 and slope.drop <= 0.21 * slope.across
}

// The drop that would take a ball down a ramp this long in one second, if it lost nothing. In t
// seconds it takes 1/t² of that.
fn Slope.drop_for_a_second(self, kind: Kind) -> F64 {
  2.0 * (@across * @across + @drop * @drop) * (1.0 + kind.inertia) / gravity
}

// The ramp is at least 100 cm long, and falls, by no more than 1 in 5. Holes are 5 cm apart.
spec fn is_fit(ramp: Ramp) -> Bool {
  across = 5 * (Int(ramp.bottom.column) - ramp.top.column).abs()
  drop = 5 * (Int(ramp.bottom.row) - ramp.top.row)
  drop > 0 and drop * 5 <= across and across * across + drop * drop >= 100 * 100
}

// The textbook's ball covers a ramp of length L in t seconds when L = a t² / 2, where a is
// g (sin - r cos) times the share of its motion that isn't spin. Both sides are times L here.
spec fn gives_time(slope: Slope, kind: Kind, resistance: F64, hundredths: F64) -> Bool {
  (across, drop, seconds) = (slope.across, slope.drop, hundredths / 100.0)
  share = if kind == :solid { 5.0 / 7.0 } else { 3.0 / 5.0 }
  covered = 9.81 * (drop - resistance * across) * share * (seconds * seconds) / 2.0
  (covered - (across * across + drop * drop)).abs() <= 1e-6
}

// The resistance that gives this time. Rolling costs that much height for each meter across, and
// has taken whatever drop the time didn't need. It's negative for a time that no ball could make.
fn Slope.resistance_for(self, kind: Kind, hundredths: F64) -> F64 {
  claim if is_gentle(self) and 40.0 <= hundredths <= 2010.0 {
    gives_time(self, kind, result, hundredths) and result <= 0.25
  }

  seconds = hundredths / 100.0
  (@drop - @drop_for_a_second(kind) / (seconds * seconds)) / @across
}

proof fn slower_means_more(slope: Slope, kind: Kind, quick: F64, slow: F64) {
  require is_gentle(slope), 40.0 <= quick, quick + 1.0 <= slow, slow <= 2010.0
  claim slope.resistance_for(kind, quick) <= slope.resistance_for(kind, slow)
}

fn mean(times: [Time]) -> F64 {
  claim if times.size <= 5 and (times.min(), times.max()) is (some(quickest), some(slowest)) {
    F64(quickest) - 1e-9 <= result <= F64(slowest) + 1e-9
      and (result * F64(times.size) - F64(times.sum(time => Int(time)))).abs() <= 1e-9
  }

  prove if (times.min(), times.max()) is (some(quickest), some(slowest)) {
    quickest * times.size <= times.sum(time => Int(time)) <= slowest * times.size
  }

  F64(times.sum(time => Int(time))) / F64(times.size)
}

// A ball has up to five times, and their mean doesn't take a resistance below zero.
spec fn are_possible(ramp: Ramp, kind: Kind, times: [Time]) -> Bool {
  times.size == 0 or (times.size <= 5 and ramp.slope().resistance_for(kind, mean(times)) >= 0.0)
}

spec fn is_acceptable(ramp: Ramp, solid: [Time], hollow: [Time]) -> Bool {
  is_fit(ramp)
    and solid.size + hollow.size >= 1
    and are_possible(ramp, :solid, solid)
    and are_possible(ramp, :hollow, hollow)
}

pub type Measurement {
  pub readonly ramp: Ramp,
  pub readonly solid: List<Time>,
  pub readonly hollow: List<Time>,
}
  claim is_acceptable(@ramp, @solid, @hollow)

pub fn Measurement.new(ramp: Ramp, solid: [Time], hollow: [Time]) -> Measurement {
  claim succeeds == is_acceptable(ramp, solid, hollow)
  claim if succeeds {
    result.ramp == ramp and result.solid == solid and result.hollow == hollow
  }

  (across, drop) = (ramp.columns(), ramp.rows())
  if drop <= 0 { fail Fault.does_not_fall }
  if across * across + drop * drop < 20 * 20 { fail Fault.too_short }
  if 5 * drop > across { fail Fault.too_steep }
  if solid.is_empty() and hollow.is_empty() { fail Fault.no_times }
  check_times(ramp, :solid, solid)
  check_times(ramp, :hollow, hollow)
  Measurement { ramp, solid, hollow }
}

fn check_times(ramp: Ramp, kind: Kind, times: [Time]) {
  if times.size > max_times { fail Fault.too_many_times }
  if times.is_empty() or ramp.slope().resistance_for(kind, mean(times)) >= 0.0 { return }
  fail Fault.too_quick(kind, (ramp.slope().drop_for_a_second(kind) / ramp.slope().drop).sqrt())
}

pub fn Measurement.times(self, kind: Kind) -> [Time] {
  match kind {
    :solid => @solid
    :hollow => @hollow
  }
}

// The ball whose resistances this one has: itself, or the other if it wasn't timed.
pub fn Measurement.lender(self, kind: Kind) -> Kind {
  if @solid.is_empty() { :hollow } else if @hollow.is_empty() { :solid } else { kind }
}

pub fn Measurement.resistances(self, kind: Kind) -> Resistances {
  // A ball goes by its own times, and by the other's only if it has none.
  spec is_by_solid = @hollow.size == 0 or (kind == :solid and @solid.size > 0)
  spec ball = if is_by_solid { Kind.solid } else { Kind.hollow }
  spec taken = if is_by_solid { @solid } else { @hollow }
  claim gives_time(@ramp.slope(), ball, result.likely, mean(taken))
  claim taken.max() is some(time) and gives_time(@ramp.slope(), ball, result.most, F64(time + 10))
  claim taken.min() is some(time)
    and if @ramp.slope().resistance_for(ball, F64(time - 10)) > 0.0 {
      gives_time(@ramp.slope(), ball, result.least, F64(time - 10))
    } else {
      result.least == 0.0
    }

  // Whatever is entered, the track never drives a ball on.
  claim 0.0 <= result.least <= 0.25 and 0.0 <= result.likely <= 0.25 and 0.0 <= result.most <= 0.25

  timed = @lender(kind)
  times = @times(timed)
  quickest = times.min() else panic("neither ball was timed")
  slowest = times.max() else panic("neither ball was timed")
  proof slower_means_more(@ramp.slope(), timed, mean(times), F64(slowest + slack))
  Resistances {
    least: max(@ramp.slope().resistance_for(timed, F64(quickest - slack)), 0.0),
    likely: @ramp.slope().resistance_for(timed, mean(times)),
    most: @ramp.slope().resistance_for(timed, F64(slowest + slack)),
  }
}
