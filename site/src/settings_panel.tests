import test_tabs { BrowserTab, css, open_tab, wait }
import ./page_helpers { choose_example, five_times, open_wall, saved_wall }

with test_tabs

fn copy_example(title: Str) -> BrowserTab {
  tab = open_tab("/")
  choose_example(tab, title)
  tab.click("Copy this track")
  tab
}

fn chosen(tab: BrowserTab) -> List<Text> { tab.texts(css("[role='tab'][aria-selected='true']")) }

fn times(tab: BrowserTab) -> List<Text> { tab.texts(css(".time")) }

test "tracks are added and removed, and each has its own ball" {
  tab = open_wall("felt.solid-0-C1-U16")
  tab.click("Add a track")
  tab.click("Both")
  expect saved_wall(tab) == "felt.solid-0-C1-U16.both-0-C3-S16"
  tab.click("Add a track")
  expect not tab.is_visible("Add a track") and tab.count(css(".ball")) == 4
  tab.click("Undo")
  tab.click("Red")
  tab.click("Remove this track")
  expect saved_wall(tab) == "felt.both-0-C3-S16" and not tab.is_visible("Remove this track")
}

// The hole that's two to the right of the start is also the one that's two above the finish.
test "a track is added beside one that finishes just under its start" {
  tab = open_wall("felt.solid-0-A1-K30-C3")
  tab.click("Add a track")
  expect tab.is_visible("Blue") and tab.count(css(".bracket")) == 5
}

test "a copy of Loop and leap ties with it, has the same list, and is one step to undo" {
  red = "plastic.both-0-B2-J6-P12-Q16-N19-K16-N13-Q18-P21-N23g-Q31-W39-X47"
  twins = "{red}.both-0-D2-L6-R12-S16-P19-M16-P13-S18-R21-P23g-S31-Y39-Z47"
  tab = copy_example("Loop and leap")
  expect saved_wall(tab) == twins and chosen(tab) == ["Blue"]
  expect tab.texts(css(".results h3")) == ["Red solid", "Blue solid", "Red hollow", "Blue hollow"]
  expect times(tab) == ["1.75 s", "1.75 s", "1.85 s", "1.85 s"]
  expect tab.texts(css(".rank")) == ["1st", "1st", "3rd", "3rd"]

  wait(2s)
  pieces = "13 brackets, and 2 pieces of track (257 cm, 93 cm). Release 0 cm along from bracket 1."
  expect tab.texts(css(".cutting")) == ["Red: {pieces}", "Blue: {pieces}"]
  solid = "Solid ball: 1.75 s. Safe from 0 to 25 cm along."
  hollow = "Hollow ball: 1.85 s. Safe from 0 to 21 cm along."
  expect tab.texts(css(".outcome")) == [solid, hollow, solid, hollow]

  tab.click("Undo")
  expect saved_wall(tab) == red and chosen(tab) == ["Red track"] and tab.is_disabled("Undo")
  tab.click("Redo")
  expect saved_wall(tab) == twins
}

test "a copy of Switchbacks is one row lower" {
  tab = copy_example("Switchbacks")
  expect saved_wall(tab).ends_with("-Y46.both-0-C3-F20-G36t-J40t-M36-O24-P14g-R3-V6-X20-Z46")
  expect times(tab) == ["4.37 s", "4.37 s", "5.17 s", "5.17 s"]
}

test "it's the chosen track that's copied, and a wall with three offers no more" {
  wall = "felt.solid-0-A1-C20.hollow-30-F4-R20t-V32-Y45"
  tab = open_wall(wall)
  tab.click("Blue")
  expect tab.is_visible("Copy this track")
  tab.click("Copy this track")
  expect saved_wall(tab) == "{wall}.hollow-30-D4-P20t-T32-W45" and chosen(tab) == ["Purple"]
  expect tab.texts(css(".results h3"))[..2] == ["Blue hollow", "Purple hollow"]
  expect times(tab)[..2] == ["1.16 s", "1.16 s"]
  expect not tab.is_visible("Copy this track")
}

test "a copy goes one row higher as a last resort" {
  tab = open_wall("plastic.solid-0-B4-Z45")
  tab.click("Copy this track")
  expect saved_wall(tab) == "plastic.solid-0-B4-Z45.solid-0-A4-Y45"
}

test "if no copy can be made, the page says why, and there's nothing to undo" {
  (wall, why) = each(
    (
      "plastic.solid-0-A4-Z45",
      "There's no room on the board for a copy, above this track or below it.",
    ),
    (
      "plastic.solid-0-B4-Z45.solid-0-A4-K9",
      "There's no room for a copy, since holes that it needs already have brackets.",
    ),
  )
  tab = open_wall(wall)
  before = chosen(tab)
  tab.click("Copy this track")
  expect tab.is_visible(why) and saved_wall(tab) == wall
  expect tab.is_disabled("Undo") and chosen(tab) == before
}

test "a change to a copy or to its original leaves the other alone, and outlasts a reload" {
  tab = copy_example("A plain ramp")
  expect saved_wall(tab) == "plastic.solid-0-D4-V45.solid-0-F4-X45"
  tab.press_in("Blue bracket 2 at X45", "up")
  for _ in 0..2 {
    expect saved_wall(tab) == "plastic.solid-0-D4-V45.solid-0-F4-W45"
    expect tab.texts(css(".results h3")) == ["Red solid", "Blue solid"]
    expect times(tab) == ["1.28 s", "1.31 s"]
    tab.reload()
  }

  tab.press_in("Red bracket 1 at D4", "up")
  expect saved_wall(tab) == "plastic.solid-0-C4-V45.solid-0-F4-W45"
}

test "with two tracks on a narrow phone, both buttons can be pressed" {
  button = each("Add a track", "Copy this track")
  tab = open_wall("measured{five_times}.solid-0-D4-V45.solid-0-F4-X45")
  tab.resize(320, 800)
  expect not tab.overflows_horizontally(css("html, .card, [role='tablist']"))
  tab.click(button)
  expect chosen(tab) == ["Purple"] and not tab.overflows_horizontally(css("html, .card"))
}

test "a copy whose brackets fit can still sag to the floor, and the page warns of it" {
  tab = open_wall("plastic.solid-0-D2-X20-V40")
  tab.click("Copy this track")
  expect saved_wall(tab) == "plastic.solid-0-D2-X20-V40.solid-0-F2-Z20-X40"
  expect tab.texts(css(".results h3")) == ["Red solid", "Blue solid"]
  expect times(tab) == ["0.97 s", "No finish"]
  expect tab.texts(css(".story"))[1] == "Hits the floor at column 23."
  expect tab.texts(css(".alert")) == ["The blue track bulges off the board at Z23."]
}

test "a copy is saved with its original's release, but is let go short of the floor" {
  tab = open_wall("plastic.solid-170-D2-W20-X45")
  tab.click("Copy this track")
  expect saved_wall(tab) == "plastic.solid-170-D2-W20-X45.solid-170-F2-Y20-Z45"
  [red, blue] = tab.texts(css(".cutting")) else panic("there should be two tracks")
  expect red.ends_with("Release 170 cm along from bracket 1.")
  expect blue.ends_with("Release 161 cm along from bracket 1.")
  expect tab.texts(css(".cutting + .tape"))
    == ["Tape the release 38 cm past bracket 2.", "Tape the release 29 cm past bracket 2."]
}
