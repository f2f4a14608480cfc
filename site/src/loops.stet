// Tells a loop from a switchback, by a piece's holes. The top of a loop is where they turn back
// upward, and next turn forward again downward.
import ./track { Bracket }

// `back` and `forward` are the brackets where it begins and ends, counted within its piece. `way`
// is positive if the loop runs rightward, and negative if leftward.
pub data Top { back: Int, forward: Int, way: Int }

pub fn tops(held: [Bracket]) -> List<Top> {
  var found = List<Top>()
  for back in 1..held.size - 1 {
    way = step(held, back - 1).0
    var forward = back
    while forward < held.size - 1 and step(held, forward).0 * way <= 0 { forward += 1 }

    is_top = back < forward < held.size - 1
      and turn(held, back) * way > 0
      and turn(held, forward) * way > 0
    if is_top { found.push(Top { back, forward, way }) }
  }

  found
}

// The way that the first loop runs whose top has any track between these two of a piece's brackets.
pub fn way_between(held: [Bracket], first: Int, last: Int) -> Int? {
  tops(held).first_where(top => top.back < last and first < top.forward)?.way
}

// How many holes to the right, and how many up, the next bracket is.
fn step(held: [Bracket], index: Int) -> (Int, Int) {
  (from, to) = (held[index].hole, held[index + 1].hole)
  (to.column - from.column, from.row - to.row)
}

// This is positive if the holes turn counterclockwise at a bracket, and negative if clockwise.
fn turn(held: [Bracket], index: Int) -> Int {
  (before, after) = (step(held, index - 1), step(held, index))
  before.0 * after.1 - before.1 * after.0
}
