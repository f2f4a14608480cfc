import random
import test_tabs { BrowserTab, becomes_true, css, open_tab, role, wait }
import ./examples { Example }
import ./helpers { read_wall, tape_error }
import ./page_helpers { choose_example, five_times, open_wall, saved_wall }
import ./race { Lane }

with test_tabs

fn rows(tab: BrowserTab) -> List<Text> {
  tab.texts(css("tbody td")).filter(cell => cell != "").chunks(7).map(cells => cells.join(" | "))
}

// The pieces are triangles of 30 by 40, 25 by 60 and 5 by 100 centimeters.
test "every bracket is listed, with where it goes and what it holds" {
  tab = open_wall("felt.solid-12-A1-G9g-K12t-P24.solid-0-Z48-Y28")
  expect rows(tab) == [
    "Red | 1 | A1 | 5 | 130 | 37° down | Open, 50 cm",
    "Red | 2 | G9 | 45 | 100 | 37° down | Gap, 25 cm",
    "Red | 3 | K12 | 60 | 80 | 23° down | Tube, 65 cm",
    "Red | 4 | P24 | 120 | 55 | 23° down | Finish",
    "Blue | 1 | Z48 | 240 | 5 | 3° up | Open, 100 cm",
    "Blue | 2 | Y28 | 140 | 10 | 3° up | Finish",
  ]
  expect tab.texts(css(".cutting")) == [
    "Red: 4 brackets, and 2 pieces of track (50 cm, 65 cm). Release 12 cm along from bracket 1.",
    "Blue: 2 brackets, and 1 piece of track (101 cm). Release 0 cm along from bracket 1.",
  ]
}

test "a heading sorts the list up and then down, and leaves the wall alone" {
  wall = "felt.solid-0-A1-G9-C20-P30"
  tab = open_wall(wall)
  for holes in ["P30 G9 C20 A1", "A1 C20 G9 P30"] {
    tab.click(role(:button, "Above floor (cm)"))
    expect tab.texts(css("tbody td:nth-child(3)")).join(" ") == holes
    expect saved_wall(tab) == wall and tab.is_disabled("Undo")
  }
}

test "a track that can't be built says so, until it's mended" {
  tab = open_wall("felt.solid-0-A1-K11-F6")
  expect tab.texts(css(".alert")) == ["The red track bends too tightly for a ball at K11."]
  tab.press_in("Red bracket 3 at F6", "delete")
  expect tab.count(css(".alert")) == 0 and rows(tab).size == 2
}

test "a printout has the wall and every bracket, and no controls" {
  holes = List.filled_by(40, index => "M{index + 1}").join("-")
  tab = open_wall("felt.solid-0-{holes}.solid-0-{holes.replace("M", "P")}")
  expect tab.is_visible("Let go") and tab.is_visible("Print")
  tab.set_printing(true)
  expect rows(tab).size == 80 and tab.is_visible(css(".board"))
  expect not tab.is_visible("Let go") and not tab.is_visible("Print")
}

test "the first bracket is on the printout of a wall that's zoomed in" {
  tab = open_tab("/")
  tab.click("Zoom in")
  wait(1s)
  tab.set_printing(true)
  expect tab.bounding_box("Red bracket 1 at B2").overlaps(tab.bounding_box(css(".zoomable-frame")))
}

fn printed_brackets(tab: BrowserTab) -> List<(Int, Int)> {
  tab.set_printing(true)
  frame = tab.bounding_box(css(".zoomable-frame"))
  places = tab.bounding_boxes(css(".plate")).map(box => {
    ((box.x - frame.x).round().to_int_clamped(), (box.y - frame.y).round().to_int_clamped())
  })

  tab.set_printing(false)
  places
}

test "the printed wall is the same, however the screen is zoomed and panned" {
  tab = open_tab("/")
  whole = printed_brackets(tab)
  for key in each("+", "+ + right right down", "+ left up", "+ + -").words() {
    tab.press_in("The wall", key)
    wait(1s)
  }

  expect tab.count(css(".zoomed")) == 1 and printed_brackets(tab) == whole
}

// Nothing in these cells is cut off, and they're all inside the list's card with no scrolling.
fn expect_in_sight(tab: BrowserTab, cells: Str) {
  expect not tab.overflows_horizontally(cells)
  card = tab.bounding_box(css(".fittings .card"))
  for box in tab.bounding_boxes(cells) {
    expect card.x <= box.x and box.x + box.width <= card.x + card.width
  }
}

// A line is about 21 pixels high, and a row has 12 more around it.
fn expect_one_line_each(tab: BrowserTab, cells: Str) {
  for box in tab.bounding_boxes(cells) { expect box.height < 42.0 }
}

test "a hole with a wide name is shown whole" {
  tab = open_tab("/")
  tab.resize(each(390, 1024, 1280, 1920), 900)
  expect_in_sight(tab, css("td", text: "W39"))
}

test "the top of the loop is shown whole, on one line, in a wide window and in print" {
  tab = open_tab("/")
  width = each(718, 1024, 1280, 1920)
  tab.resize(width, 900)
  tab.set_printing(width == 718)
  expect rows(tab)[5] == "Red | 6 | K16 | 80 | 80 | 1° down, overhanging | Open, 26 cm"
  for entry in ["1° down, overhanging", "Open, 26 cm"] {
    expect_in_sight(tab, css("td", text: entry))
    expect_one_line_each(tab, css("td", text: entry))
  }
}

// Three full tracks, with the widest entries that each column can have.
fn open_widest_wall() -> BrowserTab {
  row = List.filled_by(40, index => "W{index + 9}").join("-")
  rest = List.filled_by(34, index => "Y{34 - index}").join("-")
  open_wall(
    "felt.solid-0-{row}.solid-0-{row.replace("W", "M")}.solid-0-A1-D40-H44-N43-T38-Y35-{rest}"
  )
}

// Only the rows in view are drawn, so this checks the list one screen at a time.
fn scroll_through(tab: BrowserTab, check: fn()) {
  var seen = Set<Text>()
  for _ in 0..12 {
    for line in rows(tab) { _ = seen.add(line) }
    check()
    tab.scroll_by(css("html"), 0.0, 600.0)
  }

  expect seen.size == 120
    and seen.has("Purple | 4 | N43 | 215 | 65 | 57° down, overhanging | Open, 40 cm")
}

fn expect_whole_list(tab: BrowserTab) {
  expect not tab.overflows_horizontally(css("html, .data-table, th span"))
  expect_in_sight(tab, css("th, td"))
  expect_one_line_each(tab, css("td"))
}

// A scroll bar leaves 1009 pixels of 1024. The page is at its narrowest in a window that isn't
// tall.
test "on the fullest wall, every entry is in sight on one line, in a wide window" {
  set_time_limit(120s)

  tab = open_widest_wall()
  tab.resize(each(1009, 1024, 1280, 1920), 600)
  scroll_through(tab, () => expect_whole_list(tab))
}

test "on the fullest wall, every entry is in sight on one line, in print" {
  tab = open_widest_wall()
  tab.resize(718, 1000)
  tab.set_printing(true)
  expect rows(tab).size == 120
  expect_whole_list(tab)
}

test "on a phone no entry is cut off, and the track, the number and the hole need no scrolling" {
  set_time_limit(120s)

  tab = open_widest_wall()
  tab.resize(each(320, 390), 800)
  scroll_through(tab, () => {
    expect not tab.overflows_horizontally(css("html, th, th *, td"))
    expect_in_sight(tab, css("td:nth-child(-n + 3)"))
    expect_one_line_each(tab, css("td"))
  })

  heading = tab.bounding_box(css("thead"))
  for box in tab.bounding_boxes(css("th *")) {
    expect heading.y <= box.y and box.y + box.height <= heading.y + heading.height
  }
}

fn outcomes(tab: BrowserTab) -> List<Text> { tab.texts(css(".outcome")) }

test "the printout has the surface, and every track's time and safe ranges, and Print waits" {
  tab = open_wall("felt.solid-0-A1-G9")
  choose_example(tab, "The fastest way down")
  expect outcomes(tab)[2] == "Solid ball: 1.00 s. Still working out the safe ranges…"
  for _ in 0..20 {
    expect tab.is_disabled("Print") == outcomes(tab).any(line => line.contains("Still working"))
    wait(25ms)
  }

  expect tab.is_enabled("Print")
  tab.set_printing(true)
  expect tab.texts(css(".made-of")) == ["Surface: Polished"]
  expect outcomes(tab) == [
    "Solid ball: 1.82 s. Safe from 0 to 226 cm along.",
    "Solid ball: 1.32 s. Safe from 0 to 223 cm along.",
    "Solid ball: 1.00 s. Safe from 0 to 108 cm along.",
  ]
}

test "a track's old range is never shown for its new shape, and the others keep theirs" {
  tab = open_wall(Example.fastest_way.text)
  wait(1s)
  before = outcomes(tab)
  tab.press_in("Purple bracket 4 at U45", "up")
  expect tab.is_disabled("Print")
  for _ in 0..20 {
    expect outcomes(tab)[..2] == before[..2] and not outcomes(tab)[2].contains("0 to 108")
    wait(25ms)
  }

  expect outcomes(tab)[2].contains("Safe from 0 to ") and tab.is_enabled("Print")

  // Undo changes it back while another track is chosen.
  tab.click("Red")
  wait(1s)
  tab.click("Undo")
  expect outcomes(tab)[2] == "Solid ball: 1.00 s. Still working out the safe ranges…"
  wait(1s)
  expect outcomes(tab) == before
}

// These times have the same mean, so the green and the race stay just as they were. The most
// resistance goes up to 0.0263, at which the green ends at 30.
test "the safe ranges follow a measurement whose spread alone changes" {
  tab = open_wall(Example.leap.text.replace("plastic", "measured{five_times}"))
  wait(1s)
  expect tab.texts(css(".made-of")) == ["Surface: Measured"]
  expect outcomes(tab)[0] == "Solid ball: 1.75 s. Safe from 0 to 31 cm along."
  tab.click("Measure our track")
  tab.type("Solid time 1", "3.20")
  tab.type("Solid time 2", "3.90")
  tab.click("Accept")
  expect outcomes(tab)[0] == "Solid ball: 1.75 s. Still working out the safe ranges…"
  wait(1s)
  expect outcomes(tab)[0] == "Solid ball: 1.75 s. Safe from 0 to 27 cm along."
}

// The blue ball rolls back before it stalls. At double the resistance, its green is 21 to 161.
test "a ball that doesn't finish is listed with how its run ends" {
  tab = open_wall("plastic.both-0-B2-R10t-L18t-R26-R34-H46.solid-5-A1-B10-T20-V40")
  wait(2s)
  expect outcomes(tab) == [
    "Solid ball: Stalls at I45. None is safe.",
    "Hollow ball: 1.67 s. None is safe.",
    "Solid ball: Stalls at A1. Safe from 24 to 158 cm along.",
  ]
}

test "a ball that's still going after 30 seconds has no time and no place" {
  set_time_limit(120s)

  tab = open_wall("felt.both-0-A3-C42g-E46-G13")
  expect tab.texts(css(".results h3")) == ["Red solid", "Red hollow"]
  expect tab.texts(css(".time")) == ["27.68 s", "No finish"]
  expect tab.texts(css(".rank")) == ["1st"] and tab.count(css("li:first-child .rank")) == 1
  expect becomes_true(10s, () => tab.is_enabled("Print"))
  expect outcomes(tab)[1] == "Hollow ball: Is still going at G15. None is safe."
}

fn tape(tab: BrowserTab) -> List<Text> { tab.texts(css(".tape")) }

// Round each tube, the outer wall is 4 cm longer than the path of the ball's center.
test "the printout gives the release and each safe range from the last bracket before it" {
  set_time_limit(120s)

  tab = open_wall(
    "plastic.solid-80-A3-C40t-D43t-F44t-H43t-I40-K8t-L5t-N4t-P5t-Q8-S40t-T43t-V44t-X43t-Y40-Z3"
  )
  expect becomes_true(10s, () => tab.is_enabled("Print"))
  tab.resize(718, 1000)
  tab.set_printing(true)
  expect outcomes(tab)[0]
    .ends_with("Safe from 73 to 185, 241 to 290, 338 to 400, 457 to 505 and 554 to 616 cm along.")
  expect tape(tab) == [
    "Tape the release 80 cm past bracket 1.",
    "Tape 73 to 185 cm past bracket 1, 0 to 50 cm past bracket 6, 98 to 159 cm past bracket 6, "
      + "1 to 49 cm past bracket 11 and 98 to 160 cm past bracket 11.",
  ]
  expect tab.has_text(css(".two-ways"), "“cm along” follow the ball's center")
  expect_in_sight(tab, css(".fittings p"))
}

test "the safe ranges of the switchbacks are each given from their own bracket" {
  tab = open_wall(Example.switchbacks.text)
  expect becomes_true(10s, () => tab.is_enabled("Print"))
  expect outcomes(tab)[0]
    == "Solid ball: 4.37 s. Safe from 0 to 40, 135 to 167 and 220 to 233 cm along."
  expect tape(tab)[1]
    == "Tape 0 to 40 cm past bracket 1, 48 to 80 cm past bracket 2 and 0 to 14 cm past bracket 5."
}

// The ramp is straight, and each of its stretches is 50 cm long.
test "a tube splits a safe range, and a range that passes a bracket names one for each end" {
  tubed = open_wall("plastic.solid-60-A1-G9t-M17-S25")
  expect becomes_true(10s, () => tubed.is_enabled("Print"))
  expect tubed.texts(css(".time")) == ["0.66 s"]
  expect tape(tubed) == [
    "Tape the release 10 cm past bracket 2.",
    "Tape 0 to 49 cm past bracket 1 and 0 to 46 cm past bracket 3.",
  ]

  open = open_wall("plastic.solid-0-A1-G9-M17-S25")
  expect becomes_true(10s, () => open.is_enabled("Print"))
  expect tape(open)[1..] == ["Tape 0 cm past bracket 1 to 46 cm past bracket 3."]
}

// Ramps that go to and fro, with a tube round each turn.
fn random_switchbacks(edit rng: random.Rng) -> Text {
  var holes: List<Text> = ["A{3 + rng.below(9)}"]
  for turn, rows in ["CDFHI", "KLNPQ", "STVXY"][..2 + rng.below(2)] {
    reach = 30 + rng.below(10)
    for index, bulge in [0, 3, 3 + rng.below(3), 3, 0] {
      column = if turn == 1 { 49 - reach - bulge } else { reach + bulge }
      holes.push("{Char(rows[index])}{column}{if index < 4 { "t" } else { "" }}")
    }
  }

  "plastic.solid-{rng.below(400)}-{holes.join("-")}"
}

// This takes the last that the printout says of the release, as a length and then a bracket.
test "tape that's placed as the printout says is within 1 cm of the release" {
  set_time_limit(120s)

  var rng = random.new(u64(each(0..8)))
  wall = random_switchbacks(edit rng)
  said = open_wall(wall).texts(css(".cutting, .tape")).last_where(line => line.contains("elease "))
  words = (said else panic("no release is given")).replace(".", "").words().list()
  [.., centimeters, bracket] = words.filter_map(word => word.to_int()) else panic("it has no place")
  lane = Lane(read_wall(wall).tracks[0])
  expect tape_error(lane.course, lane.marks[lane.mark], bracket, centimeters) <= 1.0
}
