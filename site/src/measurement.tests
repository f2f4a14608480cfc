import random
import ./course { Course, Spot }
import ./helpers { hole }
import ./run { Scene }
import ./track { Bracket }

fn ramp_of(top: Str, bottom: Str) -> Ramp { Ramp { top: hole(top), bottom: hole(bottom) } }

fn figures(measured: Measurement, kind: Kind) -> Text {
  found = measured.resistances(kind)
  [found.least, found.likely, found.most].map(figure => figure.to_fixed(4)).join(" ")
}

fn time_on(ramp: Ramp, kind: Kind, resistance: F64) -> F64 {
  course = Course([Bracket { hole: ramp.top }, Bracket { hole: ramp.bottom }])
  outcome = run.release(Scene(course, resistance), kind, Spot {})
  expect outcome.ending() == :finished
  outcome.last().time
}

test "each ball's times give its three resistances, whichever way the ramp runs" {
  ramp = each(ramp_of("U2", "X47"), ramp_of("U47", "X2"))
  measured = Measurement(ramp, [350, 360, 355], [440, 460])
  expect figures(measured, :solid) == "0.0109 0.0155 0.0195"
  expect figures(measured, :hollow) == "0.0251 0.0287 0.0319"
}

test "a ball with no times borrows the other's resistances" {
  ramp = ramp_of("U2", "X47")
  expect figures(Measurement(ramp, [350, 360, 355], []), :hollow) == "0.0109 0.0155 0.0195"
  expect figures(Measurement(ramp, [], [440, 460]), :solid) == "0.0251 0.0287 0.0319"
}

test "the least resistance is never below zero" {
  expect figures(Measurement(ramp_of("U2", "X47"), [315], []), :solid) == "0.0000 0.0017 0.0056"
}

// With no loss, a solid ball takes 3.111 s and a hollow one 3.394.
test "a mean that beats a ball with no loss is refused, but one quick time among others isn't" {
  ramp = ramp_of("U2", "X47")
  expect Measurement(ramp, [each(300, 311)], []) fails Fault.too_quick(:solid, _)
  expect Measurement(ramp, [355], [339]) fails Fault.too_quick(:hollow, _)
  expect Measurement(ramp, [312], [340]).resistances(each(Kind.solid, Kind.hollow)).likely > 0.0
  expect Measurement(ramp, [50, 600], []).resistances(:solid).least == 0.0
}

test "a ramp has to fall, gently, for 100 cm or more" {
  expect Measurement(ramp_of("X2", "U47"), [355], []) fails Fault.does_not_fall
  expect Measurement(ramp_of("U2", each("U47", "U2")), [355], []) fails Fault.does_not_fall
  expect Measurement(ramp_of("U2", each("V20", "X21")), [355], []) fails Fault.too_short
  expect Measurement(ramp_of("P2", "X41"), [355], []) fails Fault.too_steep
  expect Measurement(ramp_of("A2", "Z2"), [355], []) fails Fault.too_steep
  expect Measurement(ramp_of("U2", "V22"), [355], []).resistances(:solid).likely > 0.0
  expect Measurement(ramp_of("P2", "X42"), [355], []).resistances(:solid).likely.to_fixed(4)
    == "0.1529"
}

test "there has to be a time, and a ball has five at most" {
  ramp = ramp_of("U2", "X47")
  expect Measurement(ramp, [], []) fails Fault.no_times
  expect Measurement(ramp, [355], List.filled(6, Time(450))) fails Fault.too_many_times
}

// The times that come back are the real run's, so they owe nothing to the formula.
test "on any ramp, the three resistances give back the times that they came from" (
  seed: u64,
  kind: Kind,
) {
  var rng = random.new(seed)
  across = 20 + rng.below(28)
  drop = 1 + rng.below(across / 5)
  (left, row) = (1 + rng.below(48 - across), 1 + rng.below(26 - drop))
  (from, to) = if rng.below(2) == 0 { (left, left + across) } else { (left + across, left) }
  ramp = Ramp { top: Hole { column: from, row }, bottom: Hole { column: to, row: row + drop } }
  spread = [300, 700, 1951][rng.below(3)]
  times = List.filled_by(1 + rng.below(5), _ => Time(50 + rng.below(spread)))
  seconds = times.map(time => F64(time) / 100.0).sorted_by(time => time)
  (average, no_loss) = (seconds.sum() / F64(seconds.size), time_on(ramp, kind, 0.0))

  none_timed = List<Time>()
  (solid, hollow) = if kind == :solid { (times, none_timed) } else { (none_timed, times) }
  measured = Measurement(ramp, solid, hollow) catch fault {
    expect fault is :too_quick(_, quickest) and quickest.is_near(no_loss, 1e-4)
    expect average < no_loss + 1e-4
    return
  }

  found = measured.resistances(kind)
  expect time_on(ramp, kind, found.likely).is_near(average, 0.005)
  expect time_on(ramp, kind, found.least).is_near(max(seconds[0] - 0.1, no_loss), 0.005)
  expect time_on(ramp, kind, found.most).is_near(seconds[seconds.size - 1] + 0.1, 0.005)
}

// The slowest ball gains the least on each edge, so it's the one that rounding could spoil. The
// page rounds to a hundredth, which leaves half of the 0.01 s that's allowed.
test "a ball that's timed at 20 s takes that long, on a ramp of every shape" (kind: Kind) {
  for across in 20..=47 {
    for drop in 1..=across / 5 {
      ramp = Ramp { top: hole("A1"), bottom: Hole { column: 1 + across, row: 1 + drop } }
      likely = Measurement(ramp, [2000], [2000]).resistances(kind).likely
      expect time_on(ramp, kind, likely).is_near(20.0, 0.005)
    }
  }
}
