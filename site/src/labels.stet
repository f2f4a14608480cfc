// Where to write on the board, so that each ball's trouble is named beside the place where it
// happens.
import ./drawing { plotted }
import ./race { Race }
import ./vector { Vector }

pub const height = 5.4

// `point` is what the label is about, and `middle` is where it's written. Both are in the picture.
pub data Label { words: Text, lane: Int, point: Vector, middle: Vector }

// The words aren't measured, so this allows for wide letters.
pub fn Label.width(self) -> F64 { F64(@words.size) * 1.6 + 4.0 }

fn Label.overlaps(self, other: Label) -> Bool {
  (@middle.x - other.middle.x).abs() < (@width() + other.width()) / 2.0
    and (@middle.y - other.middle.y).abs() < height
}

pub fn for_race(race: Race) -> List<Label> {
  var labels = List<Label>()
  for racer in race.racers {
    trouble = racer.first_trouble() else continue
    point = plotted(trouble.ball.position())
    words = "{racer.kind.label}: {trouble.words()}"
    labels.push(placed(Label { words, lane: racer.lane, point, middle: point }, labels))
  }

  labels
}

// A label goes above its point if it can, clear of the others and inside the board.
fn placed(take label: Label, others: [Label]) -> Label {
  half = label.width() / 2.0
  label.point.x = label.point.x.clamp(-drawing.margin, drawing.board_width + drawing.margin)
  label.middle.x = label.point.x.clamp(half, drawing.board_width - half)
  above = List.filled_by(12, row => -11.0 - F64(row) * (height + 1.0))
  for offset in above + above.map(up => -up) {
    label.middle.y = label.point.y + offset
    if label.middle.y > height / 2.0 and not others.any(other => other.overlaps(label)) { break }
  }

  label
}
