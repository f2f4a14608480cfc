import ./race { Race }
import ./release { works }

fn verdicts(example: Example) -> List<Bool> {
  Race(example.layout()).racers.map(racer => works(racer.outcome))
}

test "each example does what its title says" {
  expect verdicts(each(Example.leap, Example.switchbacks)) == [true, true]
  expect verdicts(:close_call) == [true, false]
  expect verdicts(:hump) == [false, false]
  expect verdicts(:ramp) == [true]
}

test "the fastest way down is the longest, and starts the lowest" {
  [bulge, straight, dip] = Race(Example.fastest_way.layout()).racers
      .filter_map(it => it.hundredths())
    else panic("all three should finish")
  expect dip < straight < bulge
}

test "a ball that turns round on a switchback isn't in trouble" {
  racer = Race(Example.switchbacks.layout()).racers[0]
  expect racer.events.any(event => event.happening == :turns_back) and racer.first_trouble() is none
}
