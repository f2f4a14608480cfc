import ./pegboard { Hole }

type Lane = Int where 0 <= it <= 2

type Change =
  | move(Lane, u8, Hole)
  | add(Lane, u8, Hole)
  | remove(Lane, u8)
  | span(Lane, u8, Span)
  | add_track(Hole, Hole)
  | remove_track(Lane)
  | choose(Lane, Balls, Mark, Surface)

fn apply(edit layout: Layout, change: Change) {
  tracks = layout.tracks.size
  match change {
    :move(lane, at, hole) => layout.move_bracket(lane % tracks, index_in(layout, lane, at), hole)
    :add(lane, at, hole) => layout.add_bracket(lane % tracks, index_in(layout, lane, at), hole)
    :remove(lane, at) => layout.remove_bracket(lane % tracks, index_in(layout, lane, at))
    :span(lane, at, span) => layout.set_span(lane % tracks, index_in(layout, lane, at), span)
    :add_track(from, to) => layout.add_track(from, to)
    :remove_track(lane) => layout.remove_track(lane % tracks)
    :choose(lane, balls, mark, surface) => {
      layout.set_balls(lane % tracks, balls)
      layout.set_release(lane % tracks, mark)
      layout.set_surface(surface)
    }
  }
}

fn index_in(layout: Layout, lane: Lane, at: u8) -> Int {
  Int(at) % layout.tracks[lane % layout.tracks.size].brackets.size
}

test "whatever is built reads back the same" (changes: List<Change>) {
  var layout = read("plastic.both-0-A1-C5t-D9g-F12-F20") else panic("it can't be read")
  for change in changes {
    apply(edit layout, change) catch _ { continue }
    expect read(write(layout)) == layout
  }
}

test "text that breaks a rule of the wall isn't read" {
  expect read("felt.solid-0-A1-B2") is not none
  text = each(
    "",
    "felt",
    "felt.",
    "wool.solid-0-A1-B2",
    "felt.square-0-A1-B2",
    "felt.solid-99999999999999999999-A1-B2",
    "felt.solid-0-A1",
    "felt.solid-0-A1-A49",
    "felt.solid-0-A1-B2.5",
    "felt.solid-0-A1-B2-A1",
    "felt.solid-0-A1-B2.solid-0-C3-B2",
    "felt.solid-0-A1g-B2",
    "felt.solid-0-A1-B2-C3g",
  )
  expect read(text) is none
}
