// A layout as a line of text that's safe in a link, such as "plastic.both-0-A1-C5t-D9g-F12-F20".
// After the surface, each track has its balls, its release mark and its holes. A t after a hole
// begins a tube, and a g begins a gap.
import ./layout { Layout, Surface }
import ./pegboard { hole_named }
import ./track { Balls, Bracket, Mark, Span, Track }

table suffix(span: Span) -> Str {
  :open => ""
  :tube => "t"
  :gap  => "g"
}

pub fn write(layout: Layout) -> Text {
  "{layout.surface.name}.{layout.tracks.map(write_track).join(".")}"
}

fn write_track(track: Track) -> Text {
  holes = track.brackets.map(bracket => "{bracket.hole.name()}{suffix(bracket.onward)}")
  "{track.balls.name}-{track.release}-{holes.join("-")}"
}

// The text may come from anyone, so the layout is rebuilt by the same steps that a person takes.
pub fn read(text: Str) -> Layout? {
  (surface, tracks) = text.cut('.')
  var layout: Layout? = none
  for part in (try tracks).split('.') {
    layout = with_track(layout, try read_track(part)) catch _ { return none }
  }

  var whole = try layout
  whole.set_surface(try Surface.from_name(surface))
  whole
}

fn read_track(text: Str) -> Track? {
  words = text.split('-').list()
  if words.size < 4 { return none }
  var brackets = List<Bracket>()
  for word in words[2..] { brackets.push(try read_bracket(word)) }

  release = try Mark.of(try words[1].parse_digits(10))
  Track { brackets, balls: try Balls.from_name(words[0]), release }
}

fn read_bracket(word: Str) -> Bracket? {
  onward = [Span.tube, Span.gap].first_where(span => word.ends_with(suffix(span))) else :open
  Bracket { hole: try hole_named(try word.strip_suffix(suffix(onward))), onward }
}

fn with_track(take so_far: Layout?, track: Track) -> Layout {
  (from, to) = (track.brackets[0].hole, track.brackets[1].hole)
  is_first = so_far is none
  var layout = so_far else Layout(from, to)
  if not is_first { layout.add_track(from, to) }

  lane = layout.tracks.size - 1
  for index in 2..track.brackets.size {
    layout.add_bracket(lane, index - 1, track.brackets[index].hole)
  }

  for index, bracket in track.brackets { layout.set_span(lane, index, bracket.onward) }
  layout.set_balls(lane, track.balls)
  layout.set_release(lane, track.release)
  layout
}
