import ./examples { Example }
import ./helpers { read_wall }

test "six labels for one corner stay on the board, and clear of each other" {
  text = each(
    "felt.both-0-A1-A9.both-0-B1-B9.both-0-C1-C9",
    "felt.both-0-Z48-Z9.both-0-Y48-Y9.both-0-X48-X9",
  )
  labels = for_race(Race(read_wall(text)))
  expect labels.size == 6
  for index, label in labels {
    expect label.width() / 2.0 <= label.middle.x <= drawing.board_width - label.width() / 2.0
    expect 0.0 < label.middle.y < drawing.board_height
    expect not labels[..index].any(other => other.overlaps(label))
  }
}

test "the labels for a fall from a loop go above the loop, and not over it" {
  labels = for_race(Race(Example.slow_loop.layout()))

  // The loop's top is in row N, 70 cm down the picture.
  expect labels.size == 2 and labels.all(label => label.middle.y < 66.0)
}
