import ./pegboard { Hole, hole_named }
import ./track { Bracket, Span }

pub fn hole(name: Str) -> Hole { hole_named(name) else panic("there's no such hole") }

// Reads a track such as "A1 C5= D9> F12 F20", where = begins a tube and > a gap.
pub fn brackets(text: Str) -> List<Bracket> {
  text.words().list().map(word => {
    if word.strip_suffix("=") is some(name) { return Bracket { hole: hole(name), onward: :tube } }
    if word.strip_suffix(">") is some(name) { return Bracket { hole: hole(name), onward: :gap } }
    Bracket { hole: hole(word) }
  })
}
