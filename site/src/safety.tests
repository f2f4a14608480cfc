import ./examples { Example }
import ./helpers { brackets, read_wall }
import ./layout { Layout }
import ./release { marks, mark_ranges }

// The safe ranges of a track on which every mark works, but for these.
fn ranges_without(track: Str, failing: [Int]) -> List<(Int, Int)> {
  course = Course(brackets(track))
  spots = marks(course)
  verdicts = List.filled_by(spots.size, mark => not failing.has(mark))
  mark_ranges(safe_marks(course, spots, verdicts))
}

// This ramp is 50 cm long, so its last mark is 49.
test "three marks are left on each side of one that fails, and at the zone's end but not its start" {
  expect ranges_without("A1-G9", []) == [(0, 46)]
  expect ranges_without("A1-G9", [20]) == [(0, 16), (24, 46)]
  expect ranges_without("A1-G9", [3]) == [(7, 46)]
  expect ranges_without("A1-G9", [4, 12, 19]) == [(0, 0), (8, 8), (23, 46)]
}

test "a zone of one mark has none that's safe" { expect ranges_without("K1-A20", []) == [] }

// Each stretch is 25 cm long.
test "no mark in a tube is safe but mark 0, though those beside it can be" {
  expect ranges_without("A1-D5t-G9-J13", []) == [(0, 24), (50, 71)]
  expect ranges_without("A1t-D5-G9", []) == [(0, 0), (25, 46)]
  expect ranges_without("A1t-D5-G9", [3, 24]) == [(28, 46)]
}

fn safe_ranges(wall: Layout, kind: Kind) -> List<(Int, Int)> {
  lane = Lane(wall.tracks[0])
  scenes = scenes_to_try(lane, wall.resistances(kind))
  verdicts = lane.marks.map(spot => works_in_all(scenes, kind, spot))
  mark_ranges(safe_marks(lane.course, lane.marks, verdicts))
}

test "three of the examples are safe in these ranges, and nowhere else" {
  expect safe_ranges(Example.leap.layout(), :solid) == [(0, 25)]
  expect safe_ranges(Example.leap.layout(), :hollow) == [(0, 21)]
  expect safe_ranges(Example.hump.layout(), :solid) == [(60, 70)]
  expect safe_ranges(Example.hump.layout(), :hollow) == [(57, 70)]
  expect safe_ranges(Example.switchbacks.layout(), :solid) == [(0, 40), (135, 167), (220, 233)]
}

// The solid ball's 31 is a close thing. It needs mark 34, which just works at its most resistance,
// 0.0195, and fails at 0.0200.
test "a measurement gives each ball its own safe marks" {
  text = Example.leap.text.replace("plastic", "measured_U2_X47_350-360-355_440-460")
  wall = read_wall(text)
  expect safe_ranges(wall, :solid) == [(0, 31)] and safe_ranges(wall, :hollow) == [(0, 20)]
}
