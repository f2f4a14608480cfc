import ./helpers { brackets }

// Whether the ball's side of the track faces up, just after a bracket.
fn faces_up(text: Str, bracket: Int) -> Bool {
  edge =
    Course(brackets(text)).edges.first_where(each => each.bracket == bracket) else panic("no edge")
  edge.normal(edge.from).y > 0.0
}

fn length_after(course: Course, bracket: Int) -> F64 {
  course.edges.filter(edge => edge.bracket == bracket).sum(edge => edge.length)
}

test "a gap has no track in it, and cuts the course into two pieces" {
  course = Course(brackets("A1 D5> F9 K21"))
  expect length_after(course, 0).is_near(0.25, 1e-9) and length_after(course, 2).is_near(0.65, 1e-9)
  expect length_after(course, 1) == 0.0
  expect course.edges.count(edge => edge.starts_piece) == 2
  expect course.edges.count(edge => edge.ends_piece) == 2
}

test "the ball rides on top, whichever way a piece runs" {
  expect faces_up("A1 D9", 0) and faces_up("A9 D1", 0)
  expect faces_up("A1 D9> G12 K2", 2)
}

test "the track is upside down at the top of a loop" {
  expect not faces_up("A1 T14 P19 L15 P11 T17 T25", 3)
}

test "a hairpin turns an open track over, and a tube lets it come out the right way up" {
  expect not faces_up("A5 D20 G23 J20 M1", 3)
  expect faces_up("A5 D20 G23 J20 M1", 0)
  expect faces_up("A5 D20= G23= J20 M1", 3)
}
