// A track is a row of brackets, from its start to its finish, and the choices that go with it.
import ./pegboard { Hole }

pub const max_brackets = 40

// What runs from a bracket to the next one. A tube holds the ball in on both sides.
pub table Span | label: Str {
  open         | "Open"
  tube         | "Tube"
  gap          | "Gap"
}

pub table Balls | label: Str {
  solid         | "Solid"
  hollow        | "Hollow"
  both          | "Both"
}

pub data Bracket { hole: Hole, onward: Span = :open }

// How far along the track the ball is let go, in centimeters from the first bracket.
pub type Mark = Int where it >= 0

pub data Track { brackets: List<Bracket>, balls: Balls = :solid, release: Mark = 0 }

// Gaps cut a track into pieces, and each piece needs a bracket at both of its ends.
pub fn can_hang(brackets: [Bracket]) -> Bool {
  last = brackets.size - 1
  if last < 1 or brackets[0].onward == :gap or brackets[last].onward == :gap { return false }
  for index in 1..last {
    if brackets[index].onward != :gap { continue }
    if index + 1 == last or brackets[index + 1].onward == :gap { return false }
  }

  true
}

pub fn Track.uses(self, hole: Hole) -> Bool { @brackets.any(bracket => bracket.hole == hole) }
