// A measurement as staff type it, and what they're told when it's refused.
import ./energy { Kind }
import ./measurement { Fault, Measurement, Ramp, Time, max_times }
import ./pegboard { Hole, hole_named }

type Seconds = Decimal(2)

// `times` has a row of boxes for each kind of ball. Any of them may be blank.
pub data Entry { top: Text, bottom: Text, times: List<List<Text>> }

pub data Complaint { message: Text }

// The boxes, filled in from the wall's measurement if it has one.
pub fn Entry.new(measured: Measurement?) -> Entry {
  Entry {
    top: measured?.ramp.top.name() else "",
    bottom: measured?.ramp.bottom.name() else "",
    times: Kind.all.map(kind => {
      List.filled_by(max_times, box => measured?.times(kind).get(box).map(write_time) else "")
    }),
  }
}

pub fn write_time(time: Time) -> Text { Seconds.units(time).text() }

pub fn Entry.read(self) -> Measurement fails Complaint {
  ramp = Ramp { top: read_hole(@top, "top"), bottom: read_hole(@bottom, "bottom") }
  (solid, hollow) = (@read_times(:solid), @read_times(:hollow))
  Measurement(ramp, solid, hollow) catch fault { fail Complaint { message: explain(fault) } }
}

fn read_hole(typed: Str, end: Str) -> Hole {
  hole_named(typed.trim().upper_ascii())
    else fail Complaint { message: "Give the {end} hole as a row and a column, from A1 to Z48." }
}

fn Entry.read_times(self, kind: Kind) -> List<Time> {
  var times = List<Time>()
  for box, typed in @times[Int(kind)] {
    if typed.is_blank() { continue }
    time = read_time(typed.trim()) else fail Complaint {
      message: "{kind.label} time {box + 1} must be a number from 0.5 to 20 seconds, with two decimals at most.",
    }

    times.push(time)
  }

  times
}

// A Decimal alone would also take a sign, an exponent, and more decimals if they were zeros.
fn read_time(typed: Str) -> Time? {
  is_plain = typed.bytes.all(byte => byte.is_digit() or byte == '.')
  if not is_plain or (typed.cut('.').1 else "").size > 2 { return none }
  Time.of((try Seconds.read(typed)).units)
}

fn explain(fault: Fault) -> Text {
  match fault {
    :does_not_fall => "The ramp must fall, so its bottom hole has to be lower than its top one."
    :too_short => "The ramp is too short. It must be at least 100 cm long."
    :too_steep => "The ramp is too steep. It must fall by no more than 1 in 5."
    :no_times => "Enter at least one time."
    :too_many_times => "A ball can have up to five times."
    :too_quick(kind, quickest) => "The {kind.name} ball's mean time beats a ball with no rolling loss, which takes about {quickest.to_fixed(2)} s on this ramp."
  }
}
