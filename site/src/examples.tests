import ./energy { Kind }
import ./race { Race }
import ./release { works }
import ./story { Happening }

fn verdicts(example: Example) -> List<Bool> {
  Race(example.layout()).racers.map(racer => works(racer.outcome))
}

fn troubles(example: Example) -> List<Happening> {
  Race(example.layout()).racers.filter_map(racer => racer.story.first_trouble()?.happening)
}

test "each example can be made to work by moving its release" (example: Example, kind: Kind) {
  for lane in Race(example.layout()).lanes {
    scene = lane.scene(example.layout().resistances(kind).likely)
    expect lane.marks.any(spot => release.works_from(scene, kind, spot))
  }
}

test "each example does what its title says" {
  expect verdicts(each(Example.leap, Example.switchbacks)) == [true, true]
  expect troubles(:slow_loop) == [:drops_off, :drops_off]
  expect troubles(:hump) == [:flies_off, :flies_off]
  expect verdicts(:ramp) == [true]
}

test "the fastest way down is the dip, though it starts the lowest" {
  [bulge, straight, dip] = Race(Example.fastest_way.layout()).racers
      .filter_map(it => it.hundredths())
    else panic("all three should finish")
  expect dip < straight < bulge
}

test "a ball that turns round on a switchback isn't in trouble" {
  racer = Race(Example.switchbacks.layout()).racers[0]
  expect racer.story.events().any(event => event.happening == :turns_back)
    and racer.story.first_trouble() is none
}

test "whichever stretches round the loop are tubes, both balls finish as they do with none" {
  var layout = Example.leap.layout()
  for tubes in 0..64 {
    for bit in 0..6 {
      layout.set_span(0, 2 + bit, if (tubes >> bit) & 1 == 1 { :tube } else { :open })
    }

    racers = Race(layout).racers
    expect racers.all(racer => works(racer.outcome))
    expect racers.map(racer => racer.hundredths()) == [175, 185]
  }
}

test "a ball that falls off inside the loop lands in it" {
  racers = Race(Example.slow_loop.layout()).racers
  expect racers.map(racer => racer.hundredths()) == [240, 256]
  for racer in racers {
    expect racer.story.events()[..2].map(event => event.words())
      == ["Falls off at P28", "Lands at U24"]
  }
}
