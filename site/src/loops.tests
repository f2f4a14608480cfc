import ./helpers { brackets }

// The stretches that are on the top of a loop, each named by the hole that it begins at.
fn top(text: Str) -> Text {
  held = brackets(text)
  List
    .filled_by(held.size - 1, index => index)
    .filter(index => way_between(held, index, index + 1) is not none)
    .map(index => held[index].hole.name())
    .join(" ")
}

test "a loop's top runs from where it turns back to where it turns forward" {
  expect top("P12-Q16-N19-K16-N13-Q18-P21") == "N19 K16"
  expect top("Q26-N22-K25-N28-Q24") == "N22 K25"
  expect top("Q16-O19-L19-K16-L13-O13-Q18") == "O19 L19 K16 L13"
  expect top("Q6-N9-K6-N3-Q8-Q26-N29-K26-N23-Q28") == "N9 K6 N29 K26"
}

test "a hill, a cliff, switchbacks and a climbing zigzag have no loop" {
  expect top(each("Q1-K5-Q9", "Q1-Q5-K5-K9-Q9-Q13", "A1-C20-F3-J20-M3", "M1-K20-H3-D20")) == ""
}

test "a loop that ends before it has come round isn't one" {
  expect top("P12-Q16-N19-K16-N13") == ""
}

// README.md gives this as the limit of the rule.
test "an upward turn and then a switchback are taken for a wide loop" {
  expect top("A1-T40-Q43-N40-P10-S7-V10-X30") == "Q43 N40 P10"
}
