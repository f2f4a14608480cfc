import random
import ./pegboard { Hole, hole_named }
import ./track { Bracket, Span, can_hang }

pub fn hole(name: Str) -> Hole { hole_named(name) else panic("there's no such hole") }

// Reads a track such as "A1 C5= D9> F12 F20", where = begins a tube and > a gap.
pub fn brackets(text: Str) -> List<Bracket> {
  text.words().list().map(word => {
    if word.strip_suffix("=") is some(name) { return Bracket { hole: hole(name), onward: :tube } }
    if word.strip_suffix(">") is some(name) { return Bracket { hole: hole(name), onward: :gap } }
    Bracket { hole: hole(word) }
  })
}

// Generated numbers crowd at the ends of their ranges, so the track is drawn from a seed.
pub fn wild_track(seed: u64) -> List<Bracket> {
  var rng = random.new(seed), made = List<Bracket>()
  for index in 0..3 + rng.below(8) {
    hole = Hole { column: 1 + rng.below(48), row: if index == 0 { 1 } else { 2 + rng.below(25) } }
    if made.all(bracket => bracket.hole != hole) { made.push(Bracket { hole }) }
  }

  for index in 0..made.size - 1 {
    made[index].onward = Span.all[max(rng.below(5) - 2, 0)]
    if not can_hang(made) { made[index].onward = :open }
  }

  made
}
