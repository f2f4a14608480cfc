import test_tabs { becomes_true, css, open_tab, wait }
import ./page_helpers { lowest_releases, lowest_safe_releases, saved_wall }

with test_tabs

test "the page opens on a track with a loop and a jump" {
  tab = open_tab("/")
  expect tab.count(css(".bracket")) == 13 and tab.count(css(".channel")) == 11
}

test "README.md's example goes from a wall to its printed list, as shown" {
  tab = open_tab("/?wall=plastic.both-0-C2-O7-T13-Q22-V32-W40-V47")
  expect tab.texts(css(".time")) == ["1.17 s", "1.26 s"]
  expect tab.texts(css(".story span:first-child")) == ["Flies off at R19.", "Flies off at R19."]
  expect becomes_true(10s, () => tab.is_enabled("Print"))
  expect lowest_releases(tab) == ["75 cm along, 52.1 cm high", "75 cm along, 52.1 cm high"]
  expect lowest_safe_releases(tab) == ["70 cm along, 56.1 cm high", "70 cm along, 56.1 cm high"]
  tab.click("Use the lowest safe release for the solid ball")
  expect tab.texts(css(".time")) == ["1.57 s", "1.71 s"] and tab.count(css(".trouble")) == 0
  tab.set_printing(true)
  expect tab.texts(css(".made-of, .cutting, .tape, .outcome")) == [
    "Surface: Plastic",
    "Red: 7 brackets, and 1 piece of track (290 cm). Release 70 cm along from bracket 1.",
    "Tape the release 5 cm past bracket 2.",
    "Solid ball: 1.57 s. Safe from 60 to 70 cm along.",
    "Tape 61 cm past bracket 1 to 5 cm past bracket 2.",
    "Hollow ball: 1.71 s. Safe from 57 to 70 cm along.",
    "Tape 57 cm past bracket 1 to 5 cm past bracket 2.",
  ]
}

test "README.md's walls are written as the page reads them" {
  surface = each("felt", "measured_U2_X47_350-360_440")
  wall = "{surface}.both-0-A1-C5t-D9g-F12-F20.solid-30-H2-T40"
  expect saved_wall(open_tab("/?wall={wall}")) == wall
}

test "How it works tells of skids, and of where a ball may be let go" {
  topics = open_tab("/").texts(css("[aria-label='How it works'] strong"))
  expect topics.has("Changing walls costs speed.") and topics.has("The holes say where to let go.")
}

test "How it works tells of measuring and of safe releases, and their limit" {
  tab = open_tab("/")
  guide = css("[aria-label='How it works']")
  expect tab.has_text(guide, "Measure your own track.")
  expect tab.has_text(guide, "Only those three resistances are tried")
}

test "the page fits a phone, and the zoom buttons cover nothing" {
  tab = open_tab("/")
  tab.resize(each(360, 800, 1280), 800)
  tab.click("Add a track")
  expect not tab.overflows_horizontally(css("html"))
  zoom = tab.bounding_box(css(".zoomable-buttons"))
  expect tab.bounding_boxes(css(".board, .transport > *")).all(box => not box.overlaps(zoom))
}

test "random clicks and keys break nothing" {
  set_time_limit(180s)

  tab = open_tab("/")
  tab.run_random_steps(120)
  wait(1s)
}
