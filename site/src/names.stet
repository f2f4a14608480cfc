// The words and units that the page uses in more than one place.
import ./race { Racer }

const track_names: List<Text> = ["Red", "Blue", "Purple"]

pub fn track_name(lane: Int) -> Text { track_names[lane] }

pub fn racer_name(racer: Racer) -> Text { "{track_name(racer.lane)} {racer.kind.name}" }

pub fn centimeters(meters: F64) -> Text { "{(meters * 100.0).to_fixed(1)} cm" }

pub fn seconds(hundredths: Int) -> Text { "{hundredths / 100}.{(hundredths % 100).zero_pad(2)} s" }

pub fn resistance(figure: F64) -> Text { figure.to_fixed(4) }

// Ranges of marks, as in "0 to 40, 135 and 220 to 233".
pub fn ranges(all: [(Int, Int)]) -> Text {
  listed(all.map(((first, last)) => if first == last { "{first}" } else { "{first} to {last}" }))
}

pub fn listed(words: [Text]) -> Text {
  if words.size < 2 { return words.join("") }
  "{words[..words.size - 1].join(", ")} and {words[words.size - 1]}"
}

expect ranges([(0, 40), (135, 135), (220, 233)]) == "0 to 40, 135 and 220 to 233"
expect seconds(107) == "1.07 s" and centimeters(0.456) == "45.6 cm"
