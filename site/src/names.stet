// The words and units that the page uses in more than one place.
import ./race { Racer }

const track_names: List<Text> = ["Red", "Blue", "Purple"]

pub fn track_name(lane: Int) -> Text { track_names[lane] }

pub fn racer_name(racer: Racer) -> Text { "{track_name(racer.lane)} {racer.kind.name}" }

pub fn centimeters(meters: F64) -> Text { "{(meters * 100.0).to_fixed(1)} cm" }

pub fn seconds(hundredths: Int) -> Text { "{hundredths / 100}.{(hundredths % 100).zero_pad(2)} s" }

pub fn resistance(figure: F64) -> Text { figure.to_fixed(4) }

expect seconds(107) == "1.07 s" and centimeters(0.456) == "45.6 cm"
