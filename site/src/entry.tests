fn entry_of(top: Str, bottom: Str, solid: [Text]) -> Entry {
  Entry { top, bottom, times: [solid, []] }
}

fn complaint_about(entry: Entry) -> Text {
  _ = entry.read() catch complaint { return complaint.message }
  ""
}

test "holes may be in lower case, and blank boxes and spaces are passed over" {
  measured = entry_of(" u2", "x47 ", ["", " 3.5 ", " ", "20", ".5"]).read()
  expect Entry(measured) == Entry {
    top: "U2",
    bottom: "X47",
    times: [["3.50", "20.00", "0.50", "", ""], ["", "", "", "", ""]],
  }
}

test "every time that's allowed reads back from its box" {
  for time in 50..=2000 { expect read_time(write_time(time)) == time }
}

test "a bad time is refused, and its box is named" {
  typed = each(
    "abc",
    "25",
    "20.01",
    "0.49",
    "0",
    "-4",
    "+4",
    "1e1",
    "3.555",
    "3.500",
    "3,55",
    "3.5.5",
    ".",
    "3 55",
    "NaN",
    "٣",
    "99999999999999999999",
  )
  expect complaint_about(entry_of("U2", "X47", ["3.55", "", typed]))
    == "Solid time 3 must be a number from 0.5 to 20 seconds, with two decimals at most."
}

test "a hole that isn't on the board is refused" {
  typed = each("", "U", "2", "U0", "U49", "UU2", "U-2", "É2", "Ué")
  expect complaint_about(entry_of(typed, "X47", ["3.55"])).starts_with("Give the top hole")
  expect complaint_about(entry_of("U2", typed, ["3.55"])).starts_with("Give the bottom hole")
}

test "each fault of a ramp is told as what it is" {
  expect complaint_about(entry_of("X2", "U47", ["3.55"])).starts_with("The ramp must fall")
  expect complaint_about(entry_of("U2", "U47", ["3.55"])).starts_with("The ramp must fall")
  expect complaint_about(entry_of("U2", "V20", ["3.55"])).starts_with("The ramp is too short")
  expect complaint_about(entry_of("P2", "X41", ["3.55"])).starts_with("The ramp is too steep")
  expect complaint_about(entry_of("P2", "X42", ["3.55"])) == ""
}

test "no times at all, and a time that's too quick, are told as what they are" {
  expect complaint_about(entry_of("U2", "X47", ["", " "])) == "Enter at least one time."
  expect complaint_about(entry_of("U2", "X47", ["3.00"]))
    == "The solid ball's mean time beats a ball with no rolling loss, which takes about 3.11 s on this ramp."
}
