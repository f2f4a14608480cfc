// A layout as a line of text that's safe in a link, such as "plastic.both-0-A1-C5t-D9g-F12-F20".
// After the surface, each track has its balls, its release mark and its holes. A t after a hole
// begins a tube, and a g begins a gap.
//
// A measurement is joined to the surface, as in "measured_U2_X47_350-360_440". That's the ramp's
// top and bottom, and then the solid and the hollow ball's times in hundredths of a second.
import ./layout { Layout, Surface }
import ./measurement { Measurement, Ramp, Time }
import ./pegboard { hole_named }
import ./track { Balls, Bracket, Mark, Span, Track }

table suffix(span: Span) -> Str {
  :open => ""
  :tube => "t"
  :gap  => "g"
}

pub fn write(layout: Layout) -> Text {
  measured = layout.measurement.map(it => "_{write_measurement(it)}") else ""
  "{layout.surface.name}{measured}.{layout.tracks.map(write_track).join(".")}"
}

fn write_measurement(measured: Measurement) -> Text {
  holes = "{measured.ramp.top.name()}_{measured.ramp.bottom.name()}"
  "{holes}_{write_times(measured.solid)}_{write_times(measured.hollow)}"
}

fn write_times(times: [Time]) -> Text { times.map(time => "{time}").join("-") }

fn write_track(track: Track) -> Text {
  holes = track.brackets.map(bracket => "{bracket.hole.name()}{suffix(bracket.onward)}")
  "{track.balls.name}-{track.release}-{holes.join("-")}"
}

// The text may come from anyone, so the layout is rebuilt by the same steps that a person takes.
pub fn read(text: Str) -> Layout? {
  (head, tracks) = text.cut('.')
  var layout: Layout? = none
  for part in (try tracks).split('.') {
    layout = with_track(layout, try read_track(part)) catch _ { return none }
  }

  var whole = try layout
  (surface, measured) = head.cut('_')
  if measured is some(written) { whole.measure(try read_measurement(written)) }
  whole.set_surface(try Surface.from_name(surface)) catch _ { return none }
  whole
}

fn read_measurement(text: Str) -> Measurement? {
  [top, bottom, solid, hollow] = text.split('_').list() else return none
  ramp = Ramp { top: try hole_named(top), bottom: try hole_named(bottom) }
  Measurement(ramp, try read_times(solid), try read_times(hollow)) catch _ { return none }
}

fn read_times(text: Str) -> List<Time>? {
  var times = List<Time>()
  if text.is_empty() { return times }
  for word in text.split('-') { times.push(try Time.of(try word.parse_digits(10))) }

  times
}

fn read_track(text: Str) -> Track? {
  words = text.split('-').list()
  if words.size < 4 { return none }
  brackets = try read_brackets(words[2..])
  release = try Mark.of(try words[1].parse_digits(10))
  Track { brackets, balls: try Balls.from_name(words[0]), release }
}

pub fn read_brackets(words: [Str]) -> List<Bracket>? {
  var brackets = List<Bracket>()
  for word in words { brackets.push(try read_bracket(word)) }

  brackets
}

fn read_bracket(word: Str) -> Bracket? {
  onward = [Span.tube, Span.gap].first_where(span => word.ends_with(suffix(span))) else :open
  Bracket { hole: try hole_named(try word.strip_suffix(suffix(onward))), onward }
}

fn with_track(take so_far: Layout?, track: Track) -> Layout {
  (from, to) = (track.brackets[0].hole, track.brackets[1].hole)
  is_first = so_far is none
  var layout = so_far else Layout(from, to)
  if not is_first { layout.add_track(from, to) }

  lane = layout.tracks.size - 1
  for index in 2..track.brackets.size {
    layout.add_bracket(lane, index - 1, track.brackets[index].hole)
  }

  for index, bracket in track.brackets { layout.set_span(lane, index, bracket.onward) }
  layout.set_balls(lane, track.balls)
  layout.set_release(lane, track.release)
  layout
}
