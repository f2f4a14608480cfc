import test_tabs { BrowserTab, css }
import ./page_helpers { open_wall }

with test_tabs

fn path(tab: BrowserTab, selector: Str) -> Text { tab.attribute(css(selector), "d") else "" }

// Each ramp has a slope of 3 in 4, so a rail that's 2.5 cm under it is 1.5 cm across and 2 cm down.
test "a track is drawn through its holes, with its rail underneath and a flag at its finish" {
  tab = open_wall("felt.solid-0-A1-G9.solid-0-A48t-G40")
  expect path(tab, ".lane-0 .channel").starts_with("M5.00 5.00L")
  expect path(tab, ".lane-0 .channel").ends_with("L45.00 35.00")
  expect path(tab, ".lane-0 .rail").starts_with("M3.50 7.00L")
  expect path(tab, ".lane-0 .rail").ends_with("L43.50 37.00")
  expect path(tab, ".lane-1 .rail").contains("M241.50 7.00L")
  expect path(tab, ".lane-1 .rail").contains("M238.50 3.00L")
  expect tab.attribute(css(".lane-1 .flag"), "transform") == "translate(200.00 35.00)"
  expect tab.attribute("Blue bracket 1 at A48", "transform") == "translate(240.00 5.00)"
}
