// Where to write on the board, so that each ball's trouble is named beside the place where it
// happens.
import ./drawing { plotted }
import ./race { Race }
import ./vector { Vector }

pub const height = 5.4

// `point` is what the label is about, and `middle` is where it's written. Both are in the picture.
pub data Label { words: Text, lane: Int, point: Vector, middle: Vector }

// The words aren't measured, so this allows for wide letters.
pub fn Label.width(self) -> F64 { F64(@words.size) * 1.6 + 4.0 }

fn Label.overlaps(self, other: Label) -> Bool {
  (@middle.x - other.middle.x).abs() < (@width() + other.width()) / 2.0
    and (@middle.y - other.middle.y).abs() < height
}

// Whether the label would hide the track at a point on its middle line.
fn Label.hides(self, point: Vector) -> Bool {
  (@middle.x - point.x).abs() < @width() / 2.0 + 2.5
    and (@middle.y - point.y).abs() < height / 2.0 + 2.5
}

pub fn for_race(race: Race) -> List<Label> {
  track = race.lanes.flat_map(lane => lane.course.edges.map(edge => plotted(edge.to.position)))
  var labels = List<Label>()
  for racer in race.racers {
    trouble = racer.story.first_trouble() else continue
    words = "{racer.kind.label}: {trouble.words()}"
    free = choices(words, racer.lane, plotted(trouble.ball.position()))
      .filter(choice => { not labels.any(other => other.overlaps(choice)) })
    clear = free.first_where(choice => not track.any(point => choice.hides(point)))
    labels.push(clear else free.first() else continue)
  }

  labels
}

// The places on the board for a label, in a column above its point and then below it. A ball can
// leave the picture, and then its label points at the edge.
fn choices(words: Str, lane: Int, at: Vector) -> List<Label> {
  point = Vector { ..at, x: at.x.clamp(-drawing.margin, drawing.board_width + drawing.margin) }
  label = Label { words, lane, point, middle: point }
  x = point.x.clamp(label.width() / 2.0, drawing.board_width - label.width() / 2.0)
  offsets = List.filled_by(12, row => 9.0 + F64(row) * (height + 1.0))
  (offsets.map(offset => point.y - offset) + offsets.map(offset => point.y + offset))
    .filter(y => height / 2.0 < y < drawing.board_height)
    .map(y => Label { ..label, middle: Vector { x, y } })
}
