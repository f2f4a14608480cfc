import ./helpers { read_wall }
import ./pegboard { Hole }

type Lane = Int where 0 <= it <= 2

type Change =
  | move(Lane, u8, Hole)
  | add(Lane, u8, Hole)
  | remove(Lane, u8)
  | span(Lane, u8, Span)
  | add_track(Hole, Hole)
  | remove_track(Lane)
  | choose(Lane, Balls, Mark, Surface)
  | measure(List<Time>, List<Time>)

fn apply(edit layout: Layout, change: Change) {
  tracks = layout.tracks.size
  match change {
    :move(lane, at, hole) => layout.move_bracket(lane % tracks, index_in(layout, lane, at), hole)
    :add(lane, at, hole) => layout.add_bracket(lane % tracks, index_in(layout, lane, at), hole)
    :remove(lane, at) => layout.remove_bracket(lane % tracks, index_in(layout, lane, at))
    :span(lane, at, span) => layout.set_span(lane % tracks, index_in(layout, lane, at), span)
    :add_track(from, to) => layout.add_track(from, to)
    :remove_track(lane) => layout.remove_track(lane % tracks)
    :choose(lane, balls, mark, surface) => {
      layout.set_balls(lane % tracks, balls)
      layout.set_release(lane % tracks, mark)
      layout.set_surface(surface)
    }
    :measure(solid, hollow) => {
      ramp = Ramp { top: Hole { column: 42, row: 16 }, bottom: Hole { column: 2, row: 24 } }
      layout.measure(Measurement(ramp, solid[..min(solid.size, 5)], hollow[..min(hollow.size, 5)]))
    }
  }
}

fn index_in(layout: Layout, lane: Lane, at: u8) -> Int {
  Int(at) % layout.tracks[lane % layout.tracks.size].brackets.size
}

test "whatever is built reads back the same" (changes: List<Change>) {
  var layout = read_wall("plastic.both-0-A1-C5t-D9g-F12-F20")
  for change in changes {
    apply(edit layout, change) catch _ { continue }
    expect read(write(layout)) == layout
  }
}

test "text that breaks a rule of the wall isn't read" {
  expect read("felt.solid-0-A1-B2") is not none
  text = each(
    "",
    "felt",
    "felt.",
    "wool.solid-0-A1-B2",
    "felt.square-0-A1-B2",
    "felt.solid-99999999999999999999-A1-B2",
    "felt.solid-0-A1",
    "felt.solid-0-A1-A49",
    "felt.solid-0-A1-B2.5",
    "felt.solid-0-A1-B2-A1",
    "felt.solid-0-A1-B2.solid-0-C3-B2",
    "felt.solid-0-A1g-B2",
    "felt.solid-0-A1-B2-C3g",
  )
  expect read(text) is none
}

test "a measurement is written after the surface, whichever is chosen" {
  text = each(
    "measured_U2_X47_350-360-355_440-460.solid-0-A1-B2",
    "felt_U2_X47_355_.solid-0-U2-X47",
    "measured_U47_X2__2000.solid-0-A1-B2",
  )
  expect read(text).map(write) == text
}

test "text with a measurement that would be refused isn't read, though another surface is chosen" {
  surface = each("measured", "felt")
  expect read("{surface}_U2_X47_355_.solid-0-A1-B2") is not none
  measured = each(
    "",
    "U2_X47_355",
    "U2_X47_355__",
    "U2_X47__",
    "U2_X47_300_",
    "U2_X47_355_300",
    "U2_X47_abc_",
    "U2_X47_2500_",
    "U2_X47_49-900_",
    "U2_X47_-355_",
    "U2_X47_99999999999999999999_",
    "U2_X47_355-355-355-355-355-355_",
    "U2_X49_355_",
    "X2_U47_355_",
    "U2_U47_355_",
    "U2_V20_355_",
    "P2_X41_355_",
  )
  expect read("{surface}_{measured}.solid-0-A1-B2") is none
}

expect read("measured.solid-0-A1-B2") is none
