import ./helpers { read_wall }

fn race_of(text: Str) -> Race { Race(read_wall(text)) }

test "a tie shares a rank, and a ball that doesn't finish has none" {
  times: List<Int?> = [90, none, 70, 70, 120]
  expect List.filled_by(5, racer => rank(times, racer)) == [3, none, 1, 1, 4]
}

// The ramp is 125 cm long and drops 100, so on felt a ball that didn't spin would gain 7.55 m/s
// each second. A solid one gains 5/7 of that, and a hollow one 3/5.
test "each ball on each track is timed from its track's release mark" {
  race = race_of("felt.both-0-A1-U16.solid-45-A2-U17.hollow-0-M30-A48")
  expect race.racers.map(racer => racer.lane) == [0, 0, 1, 2]
  expect race.racers.map(racer => racer.hundredths()) == [68, 74, 54, none]
  expect race.duration().is_near(0.7427, 0.0001)
}

test "halfway through its time, a ball is a quarter of the way down a ramp" {
  racer = race_of("felt.solid-0-A1-U16").racers[0]
  expect racer.at(racer.outcome.last().time / 2.0).position().y.is_near(1.05, 0.004)
  expect racer.at(0.0).x == 0.05 and racer.at(99.0).x == 0.8
}

test "a release mark past the end of the zone moves back to it" {
  expect race_of("felt.solid-300-A1-G9").lanes[0].mark == 49
}

fn ramp_times(head: Str) -> List<Int?> {
  race_of("{head}.both-0-U2-X47").racers.map(racer => racer.hundredths())
}

test "on a measured surface, each ball takes its own mean time on the test ramp" {
  expect ramp_times("measured_U2_X47_350-360-355_440-460") == [355, 450]
  expect ramp_times("measured_U2_X47_450_360") == [450, 360]
}

test "a ball that borrows a resistance still has its own spin" {
  expect ramp_times("measured_U2_X47_350-360-355_") == [355, 387]
}

test "a measurement changes nothing while another surface is chosen" {
  expect ramp_times("plastic_U2_X47_450_360") == ramp_times("plastic")
}
