// A track is a row of brackets, from its start to its finish, and the choices that go with it.
import ./pegboard { Hole }

pub const max_brackets = 40

// What runs from a bracket to the next one. A tube holds the ball in on both sides.
pub table Span | label: Str {
  open         | "Open"
  tube         | "Tube"
  gap          | "Gap"
}

pub table Balls | label: Str {
  solid         | "Solid"
  hollow        | "Hollow"
  both          | "Both"
}

pub data Bracket { hole: Hole, onward: Span = :open }

// How far along the track the ball is let go, in centimeters from the first bracket.
pub type Mark = Int where it >= 0

pub data Track { brackets: List<Bracket>, balls: Balls = :solid, release: Mark = 0 }

// Gaps cut a track into pieces, and each piece needs a bracket at both of its ends.
pub fn can_hang(brackets: [Bracket]) -> Bool {
  last = brackets.size - 1
  if last < 1 or brackets[0].onward == :gap or brackets[last].onward == :gap { return false }
  for index in 1..last {
    if brackets[index].onward != :gap { continue }
    if index + 1 == last or brackets[index + 1].onward == :gap { return false }
  }

  true
}

pub fn Track.uses(self, hole: Hole) -> Bool { @brackets.any(bracket => bracket.hole == hole) }

// Every bracket is the same number of rows lower, in its own column, and nothing else differs.
pub spec fn is_moved_down(original: Track, moved: Track, down: Int) -> Bool {
  moved.balls == original.balls
    and moved.release == original.release
    and moved.brackets.size == original.brackets.size
    and every at, was in original.brackets {
      moved.brackets[at].hole.column == was.hole.column
        and moved.brackets[at].hole.row == was.hole.row + down
        and moved.brackets[at].onward == was.onward
    }
}

// This is none if a bracket would be off the board. A negative number of rows moves the track up.
pub fn Track.moved_down(self, down: Int) -> Track? {
  claim (result is not none) == every bracket in @brackets { 1 <= bracket.hole.row + down <= 26 }
  claim if result is some(moved) { is_moved_down(self, moved, down) }

  var moved = copy self
  for edit bracket in moved.brackets { bracket.hole = try bracket.hole.shifted(0, down) }

  moved
}
