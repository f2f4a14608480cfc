import math { tau }
import ./examples { Example }
import ./helpers { brackets }
import ./race { Race }

test "a loop's rail is longer than the ball's path by the ball's circumference" {
  course = Course(brackets("T1 T10 T20 T25 P29 L25 P21 T26 T31 T38 T48"))
  path = course.edges.sum(edge => edge.length)
  expect rail_length(course.edges).is_near(path + tau * 0.02, 0.005)
  expect tilt(course, 5).ends_with(", overhanging")
    and not tilt(course, 3).ends_with(", overhanging")
}

test "a fold and a bulge are problems, and no example has either" {
  expect problems(Course(brackets("A1 K11 F6"))) == ["bends too tightly for a ball at K11"]
  expect problems(Course(brackets("A1 Z10 Z40 A48"))) == ["bulges off the board at Z11"]
  for example in Example.all {
    for lane in Race(example.layout()).lanes { expect problems(lane.scene.course) == [] }
  }
}
