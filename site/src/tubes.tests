// What the page says about walls that have tubes in them.
import test_tabs { BrowserTab, css, wait }
import ./examples { Example }
import ./page_helpers { green, lowest_releases, open_wall }

with test_tabs

// "Loop and leap", with a tube from each of these holes to the next bracket.
fn leap_with_tubes(holes: Str) -> Text {
  var text: Text = Example.leap.text
  for hole in holes.words() { text = text.replace("-{hole}-", "-{hole}t-") }

  text
}

test "two tubes in a loop change neither the race nor the releases" {
  tab = open_wall(leap_with_tubes(each("Q16 N13", "N19 N13", "P12 N13")))
  expect tab.texts(css(".story")) == [
    "Jumps from N23. Lands at X43. Finishes at X47.",
    "Jumps from N23. Lands at W40. Finishes at X47.",
  ]
  expect tab.texts(css(".time")) == ["1.75 s", "1.85 s"]
  wait(1s)
  expect lowest_releases(tab) == ["36 cm along, 92.5 cm high", "31 cm along, 96.9 cm high"]
  expect tab.texts(css("tbody tr", showing: "K16"))[0].contains("1° down, overhanging")
}

test "the open top of a loop is drawn between two tubes just as it is without them" {
  top = css(".span:nth-child(6) .rail")
  plain = open_wall(leap_with_tubes("")).attribute(top, "d") else panic("it isn't drawn")
  expect open_wall(leap_with_tubes("Q16 N13")).attribute(top, "d") == plain
}

test "a loop that runs leftward holds both balls between two tubes" {
  tab = open_wall("plastic.both-0-D45-Q26t-N22-K25-N28t-Q24-V4")
  expect tab.texts(css(".story")) == ["Finishes at V4.", "Finishes at V4."]
  expect tab.texts(css(".time")) == ["1.41 s", "1.54 s"]
}

test "a tube turns both balls back on a switchback" {
  tab = open_wall(Example.switchbacks.text)
  expect tab.texts(css(".time")) == ["4.37 s", "5.17 s"]
  wait(1s)
  expect lowest_releases(tab) == ["278 cm along, 65.1 cm high", "281 cm along, 65.0 cm high"]
  expect green(tab, :solid) == "0-51 130-278"
}

fn pieces(tab: BrowserTab) -> Text {
  tab.texts(css(".cutting"))[0].split_text("(").list()[1].cut(')').0
}

fn onward(tab: BrowserTab, bracket: Int) -> Text {
  tab.texts(css("tbody td:last-child"))[bracket - 1]
}

test "a tube in a loop is listed as long as the open track that it replaces" {
  tab = open_wall(leap_with_tubes("N19"))
  expect onward(tab, 5) == "Tube, 26 cm" and pieces(tab) == "257 cm, 93 cm"
}

test "two tubes in a loop leave the pieces as long as they were" {
  expect pieces(open_wall(leap_with_tubes(each("Q16 N13", "N19 N13", "P12 N13"))))
    == "257 cm, 93 cm"
}

test "a loop that runs leftward is cut as long with tubes as without" {
  expect pieces(open_wall("plastic.both-0-D45-Q26t-N22-K25-N28t-Q24-V4")) == "341 cm"
}

test "a switchback's tube is listed by its outer wall" {
  tab = open_wall(Example.switchbacks.text)
  expect [onward(tab, 3), onward(tab, 4)] == ["Tube, 28 cm", "Tube, 28 cm"]
  expect pieces(tab) == "337 cm, 230 cm"
}

// The ball is on the floor of the last stretch either way, so it leaves with the same spin.
test "a lid on the way to a jump doesn't change how the balls land" {
  tab = open_wall("plastic.both-0-B3t-E20t-F36t-I40t-L36t-N24t-O14g-Q3-U6-W20-Y46")
  expect tab.texts(css(".time")) == ["4.37 s", "5.17 s"]
}

test "a ball that jumps from a tube climbs the slope that it lands on, as it does from open track" {
  tab = open_wall("plastic.solid-0-B3t-E20t-F36t-I40t-{each("L36", "L36t")}-N24g-R22-V10-R1")
  expect tab.texts(css(".story")) == ["Skids at G39. Jumps from N24. Lands at V12. Finishes at R1."]
}

test "a ball that skids on a tube's roof can't make a climb that it otherwise would" {
  tab = open_wall("plastic.both-0-B2-R10t-L18t-R26-R34-H46")
  expect tab.texts(css(".time")) == ["1.67 s", "No finish"]
  [_, solid] = tab.texts(css(".story")) else panic("there should be two stories")
  expect solid.starts_with("Skids at ") and solid.ends_with("15. Stalls at I45.")
  wait(1s)
  expect lowest_releases(tab) == ["None works", "7 cm along, 118.2 cm high"]
  expect green(tab, :solid) == "" and green(tab, :hollow) == "0-7"
}

test "a ball that only brushes a lid is slowed a little, and its release still works" {
  tab = open_wall("plastic.both-0-C2-O7-T13t-Q22t-V32-W40-V47")
  expect tab.texts(css(".time")) == ["1.17 s", "1.25 s"]
  expect tab.texts(css(".story"))[0] == "Skids at R19. Finishes at V47."
  expect tab.count(css(".trouble")) == 0 and tab.count(css(".callout")) == 0
  wait(1s)
  expect green(tab, :solid) == "0-75" and green(tab, :hollow) == "0-75"
}

test "in a loop of tube, only a ball that's slow enough to change walls skids" {
  tab = open_wall("plastic.both-0-B3-O9-V18-V25t-R29t-N25t-R21t-V26-V35-V46")
  expect tab.texts(css(".time")) == ["1.43 s", "1.55 s"]
  expect tab.texts(css(".story")) == ["Finishes at V46.", "Finishes at V46."]
  wait(1s)
  expect lowest_releases(tab) == ["54 cm along, 75.1 cm high", "51 cm along, 77.7 cm high"]
}

test "a ball that falls out of a tube lands with its own spin, and not the open rail's" {
  expect open_wall("plastic.hollow-0-A4t-G3-J2-P7").texts(css(".time")) == ["0.68 s"]
}
