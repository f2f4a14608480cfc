import random
import test_tabs { BrowserTab, becomes_true, css, open_tab }
import ./examples { Example }
import ./helpers { read_wall }
import ./page_helpers { five_times, open_wall, saved_wall }
import ./pegboard
import ./race { Race, Racer }

with test_tabs

// race.tests works out these times by hand.
test "the balls are listed in the order that they finish" {
  tab = open_wall("felt.hollow-0-M30-A48.both-0-A1-U16.solid-45-A2-U17")
  expect tab.texts(css(".results h3"))
    == ["Purple solid", "Blue solid", "Blue hollow", "Red hollow"]
  expect tab.texts(css(".time")) == ["0.54 s", "0.68 s", "0.74 s", "No finish"]
  expect tab.texts(css(".rank")) == ["1st", "2nd", "3rd"]
  expect tab.texts(css(".story .trouble")) == ["Won't start from M30."]
}

// The ramps are alike, and the red and purple ones have the same release.
test "with six balls, ties share a place and the next place is skipped" {
  tab = open_wall("felt.both-0-A1-U16.both-45-A2-U17.both-0-A3-U18")
  expect tab.texts(css(".results h3"))
    == ["Blue solid", "Blue hollow", "Red solid", "Purple solid", "Red hollow", "Purple hollow"]
  expect tab.texts(css(".time")) == ["0.54 s", "0.59 s", "0.68 s", "0.68 s", "0.74 s", "0.74 s"]
  expect tab.texts(css(".rank")) == ["1st", "2nd", "3rd", "3rd", "5th", "5th"]
  expect tab.texts(css(".rank.success")) == ["1st"]
}

// From 10 cm along, 115 are left, which takes a solid ball 0.653 s and a hollow one 0.712.
test "six balls with different times take first to sixth place" {
  tab = open_wall("felt.both-10-A1-U16.both-45-A2-U17.both-0-A3-U18")
  expect tab.texts(css(".time")) == ["0.54 s", "0.59 s", "0.65 s", "0.68 s", "0.71 s", "0.74 s"]
  expect tab.texts(css(".rank")) == ["1st", "2nd", "3rd", "4th", "5th", "6th"]
}

// Of the 130 cm that it starts with, 30 are left at the finish, and 0.05 of 75 are lost. The other
// 96.25 are shared 3 to 2 between travel and spin.
test "the gauge shows where a ball's energy has gone" {
  tab = open_wall("felt.hollow-0-A1-U16")
  expect tab.attribute(css(".energy"), "aria-label") == "Height 100%, Speed 0%, Spin 0%, Lost 0%"
  tab.type("Race clock", "74")
  expect tab.attribute(css(".energy"), "aria-label") == "Height 23%, Speed 44%, Spin 30%, Lost 3%"
  expect tab.attribute(css(".energy .store-spin"), "style")?.contains("29.6") == true
  expect tab.texts(css(".speed")) == ["3.4 m/s"] and tab.count(css(".rank")) == 0
}

// The ball leaves G9 at 2.03 m/s, and falls 50 cm in 0.218 s, while it goes 35.4 cm across.
test "a flight is drawn from its take-off to its landing" {
  tab = open_wall("plastic.solid-0-A1-G9g-Q12-Q40")
  path = tab.attribute(css(".flight"), "d") else ""
  expect path.starts_with("M45.00 35.00L") and path.ends_with(" 85.00")
  x = path.cut_last('L').1?.cut(' ').0.to_float() else panic("the path has another form")
  expect x.is_near(80.4, 0.2)
}

// With no more than 0.005 lost for each centimeter, the ball gets nearly back to row K's 80 cm.
test "a stall is pointed out on the board, where it happens" {
  tab = open_wall("polished.hollow-0-K1-U20-A48")
  [words] = tab.texts(css(".callout")) else panic("there should be one label")
  y = tab.attribute(css(".callout circle"), "cy")?.to_float() else panic("it has no point")
  expect words.starts_with("Hollow: Stalls at K") and 55.5 < y < 56.5
  expect open_wall("polished.hollow-0-K1-U20").count(css(".callout")) == 0
}

fn open_on_laptop(wall: Str) -> BrowserTab {
  tab = open_tab("/?wall={wall}")
  tab.resize(1280, 800)
  tab
}

// How far down the screen the second time ends.
fn end_of_second_time(tab: BrowserTab) -> F64 {
  box = tab.bounding_boxes(css(".time"))[1]
  box.y + box.height
}

test "on a measured wall, both twins' times are in sight, and the link's notice covers neither" {
  tab = open_on_laptop("measured{five_times}.solid-0-U2-X47")
  top = tab.bounding_box(css("h1")).y
  tab.click("Copy this track")
  tab.click("Hollow")
  expect saved_wall(tab) == "measured{five_times}.solid-0-U2-X47.hollow-0-W2-Z47"
  expect tab.texts(css(".time")) == ["3.55 s", "4.50 s"]
  expect tab.bounding_box(css("h1")).y == top and end_of_second_time(tab) <= 800.0
  notice = tab.bounding_box(css(".toast"))
  expect tab.bounding_boxes(css(".time")).all(box => not box.overlaps(notice))
}

test "every example's first two times are in sight, and a measurement doesn't move them" {
  set_time_limit(120s)

  (surface, some(tracks)) = each(Example.all).text.cut('.') else panic("it has no tracks")
  tab = open_on_laptop("{surface}.{tracks}")
  if tab.is_visible("Copy this track") { tab.click("Copy this track") }
  unmeasured = end_of_second_time(tab)
  tab.visit("/?wall={saved_wall(tab).replace(surface, "{surface}{five_times}")}")
  expect tab.is_visible("Our measurement")
  expect unmeasured <= 800.0 and end_of_second_time(tab) == unmeasured
}

fn are_releases_shown(tab: BrowserTab) -> Bool { tab.count(css(".lowest [aria-busy=true]")) == 0 }

// The page is at its top, and the second time ends above the bottom of the screen, both before and
// after the releases are worked out.
fn expect_two_times_in_sight(tab: BrowserTab) {
  expect not are_releases_shown(tab) and end_of_second_time(tab) <= 800.0
  expect becomes_true(60s, () => are_releases_shown(tab))
  expect end_of_second_time(tab) <= 800.0 and tab.bounding_box(css("html")).y == 0.0
}

const four_ramps = "plastic.solid-0-A2-C36g-C47-D43-E9g-E2-F6-G38g-H47-I43-K9g-L2-M6-N40"

test "both twins' times stay in sight, with high releases or a long story" {
  set_time_limit(120s)

  (wall, time) = each(
    ("plastic.solid-120-A2-D40g-F47-G42-J6", "4.35 s"),
    ("measured_U2_X47_350-360-355_440-460.solid-0-A2-D47", "3.55 s"),
    (four_ramps, "13.94 s"),
  )
  tab = open_on_laptop(wall)
  tab.click("Copy this track")
  expect tab.texts(css(".time")) == [time, time]
  expect_two_times_in_sight(tab)
}

test "a long story is folded to its first mishap and its end, until it's asked for" {
  set_time_limit(120s)

  tab = open_on_laptop("plastic.solid-0-A2-C36g-C47-D43-E9g-E2-F6-H20-P24-R40")
  folded: List<Text> = ["… Flies off at H20. … Finishes at R40. Whole story"]
  expect tab.texts(css(".story")) == folded and tab.texts(css(".trouble")) == ["Flies off at H20."]
  tab.click("Whole story")
  expect tab.texts(css(".story")) == [
    "Jumps from C36. Lands at E39. Turns back at D44. Jumps from E9. Lands at F7. Turns back at F4. "
      + "Flies off at H20. Lands at N23. Finishes at R40. Fold it",
  ]
  tab.click("Fold it")
  expect tab.texts(css(".story")) == folded

  // A change to the wall folds it too, or it would hide the twin's time.
  tab.click("Whole story")
  tab.click("Copy this track")
  expect tab.texts(css(".story"))[..1] == folded and end_of_second_time(tab) <= 800.0
}

fn winner(wall: Str) -> Racer {
  racers = Race(read_wall(wall)).racers
  racers[finishing_order(racers.map(racer => racer.hundredths()))[0]]
}

fn whole_story(racer: Racer) -> Text {
  racer.story.events().map(event => "{event.words()}.").join(" ")
}

// Up to six ramps that go to and fro, each dropping the balls onto the next. They're roughly hung,
// so their stories run from one line to many, with mishaps or none.
fn random_ramps(edit rng: random.Rng) -> Text {
  var holes: List<Text> = ["A2", "C{34 + rng.below(5)}"]
  for ramp in 1..=rng.below(6) {
    holes[holes.size - 1] += "g"
    for down, column in [47 - rng.below(2), 42 + rng.below(3), 8 + rng.below(4)] {
      row = pegboard.row_letter(ramp * 4 - 1 + down * down)
      holes.push("{row}{if ramp % 2 == 1 { column } else { 49 - column }}")
    }
  }

  surface = ["polished", "plastic", "measured{five_times}"][rng.below(3)]
  "{surface}.both-{rng.below(2) * 110}-{holes.join("-")}"
}

test "on any wall, two times and the first mishap are in sight, and the story can be read whole" {
  set_time_limit(120s)

  var rng = random.new(u64(each(0..12)))
  wall = random_ramps(edit rng)
  tab = open_on_laptop(wall)
  expect_two_times_in_sight(tab)
  (racer, story) = (winner(wall), ".results li:first-child .story")
  if racer.story.first_trouble() is some(mishap) {
    expect tab.texts(css("{story} .trouble"))[0] == "{mishap.words()}."
  }

  if tab.count(css("{story} button")) > 0 { tab.click(css("{story} button")) }
  expect tab.texts(css("{story} span")).join(" ") == whole_story(racer)
  for _ in 1..=2 {
    tab.click("Add a track")
    expect_two_times_in_sight(tab)
  }
}
