import test_tabs { BrowserTab, css, open_tab, wait }
import ./examples { Example }
import ./page_helpers { green, lowest_releases, lowest_safe_releases, open_wall, safe, saved_wall }

with test_tabs

// The first piece drops 0.6 cm for each centimeter, and the second begins 35 cm across from its end
// and 50 cm down. To get that far, a ball has to leave at 1.98 m/s. That takes a drop of 28.3 cm
// for a solid ball, and 33.7 cm for a hollow one, and there are only 30.
const long_jump = "polished.solid-0-A1-G9g-Q16-T40"

test "the lowest release works, and the next mark down doesn't" {
  tab = open_tab("/")
  wait(1s)
  expect lowest_releases(tab) == ["36 cm along, 92.5 cm high", "31 cm along, 96.9 cm high"]
  tab.click("Use the lowest release for the solid ball")
  expect tab.texts(css("output")) == ["36 cm along, 92.5 cm high"]
  expect tab.texts(css(".results li:has(.trouble) h3")) == ["Red hollow"]
  tab.type("Release point", "37")
  expect tab.count(css(".results li:has(.trouble)")) == 2
}

// Each answer is checked against the race, which is run apart from the survey.
test "where the green has a hole in it, the lowest release is past the hole" {
  tab = open_wall("plastic.solid-0-A7t-F4-K28")
  wait(1s)
  expect lowest_releases(tab).all(answer => answer.starts_with("69 cm along"))
  green = ".ranges.solid rect"
  expect tab.count(css(green)) == 2 and tab.attribute(css("{green}:first-of-type"), "width") == "24"
  expect tab.attribute(css("{green}:last-of-type"), "x") == "35"
  for (mark, works) in [(23, true), (24, false), (34, false), (35, true), (69, true), (70, false)] {
    tab.type("Release point", "{mark}")
    expect (tab.count(css(".results .trouble")) == 0) == works
  }
}

test "a hollow ball can't make a jump that a solid one just makes" {
  tab = open_wall(long_jump)
  wait(1s)
  expect lowest_releases(tab) == ["2 cm along, 128.8 cm high", "None works"]
  expect tab.is_disabled("Use the lowest release for the hollow ball")
  expect tab.attribute(css(".ranges rect"), "width") == "3"

  // The stripe is 3.4 cm from the track, which runs down from (5, 5) at a slope of 3 in 4.
  stripe = tab.attribute(css(".stripe"), "d") else ""
  expect stripe.starts_with("M7.04 2.28") and stripe.ends_with("L8.64 3.48")
  tab.click("Hollow")
  expect tab.count(css(".stripe")) == 0 and tab.texts(css(".time")) == ["No finish"]
}

test "an old answer is never shown for a changed track" {
  tab = open_wall(long_jump)
  wait(1s)
  tab.click("Felt")
  expect lowest_releases(tab) == ["Trying every point…", "Trying every point…"]
  tab.press_in("Red bracket 3 at Q16", "right")
  wait(1s)
  expect lowest_releases(tab) == ["None works", "None works"]
}

test "sliding the release moves the ball, is saved, and is one step to undo" {
  tab = open_wall("felt.solid-0-A1-U16")
  tab.type("Release point", "45")
  expect tab.texts(css("output")) == ["45 cm along, 94.0 cm high"]
    and tab.texts(css(".time")) == ["0.54 s"]
  expect tab.attribute(css(".ball"), "transform") == "translate(32.00 41.00)"
  expect saved_wall(tab) == "felt.solid-45-A1-U16"
  tab.click("Undo")
  expect tab.value("Release point") == "0" and tab.is_disabled("Undo")
}

test "the answers are for the track whose tab is open" {
  tab = open_wall("{long_jump}.solid-0-Z1-M48")
  tab.click("Blue")
  wait(1s)
  expect lowest_releases(tab) == ["None works", "None works"] and tab.is_disabled("Release point")
  tab.click("Red")
  wait(1s)
  expect lowest_releases(tab) == ["2 cm along, 128.8 cm high", "None works"]
}

// This switchback is 442 cm long and downhill all the way to W2, which is 20 cm above the floor.
test "the lowest release is found however far along the zone it is" {
  set_time_limit(120s)

  tab = open_wall("plastic.solid-0-A2-D24t-H40t-L43t-P40-U24-W2")
  wait(2s)
  expect lowest_releases(tab) == ["441 cm along, 20.1 cm high", "441 cm along, 20.1 cm high"]
  tab.click("Use the lowest release for the solid ball")
  tab.reload()
  expect tab.texts(css("output")) == ["441 cm along, 20.1 cm high"]
}

test "releases are tried past a bow at the start of a track" {
  tab = open_wall("plastic.both-0-A1-B10-T20-V40")
  wait(1s)
  expect tab.texts(css(".story")) == ["Won't start from A1.", "Won't start from A1."]
  expect tab.attribute("Release point", "max") == "254"
  expect green(tab, :solid) == "19-164" and green(tab, :hollow) == "19-164"
  expect lowest_releases(tab) == ["164 cm along, 26.8 cm high", "164 cm along, 26.8 cm high"]
  tab.type("Release point", "60")
  expect tab.texts(css(".time"))[0] == "0.85 s"
}

test "releases are tried past a level run-in" {
  tab = open_wall("plastic.both-0-A1-A8-A15-P24-V34-R46")
  wait(1s)
  expect green(tab, :solid) == "59-170" and green(tab, :hollow) == "59-170"
}

// The track bows up for its first 17 cm, and sags between T20 and V40.
test "a ball that's let go on an uphill mark is shown rolling back" {
  tab = open_wall("plastic.solid-5-A1-B10-T20-V40")
  expect tab.texts(css(".story")) == ["Rolls back from A2. Stalls at A1."]
  expect tab.texts(css(".time")) == ["No finish"]
  expect tab.texts(css(".callout")) == ["Solid: Rolls back from A2"]
  tab.type("Release point", "230")
  expect tab.texts(css(".story")) == ["Rolls back from W35. Stalls at W33."]
}

test "Loop and leap has no skid, and its lowest releases are on its first slope" {
  tab = open_wall(Example.leap.text)
  wait(1s)
  expect tab.texts(css(".time")) == ["1.75 s", "1.85 s"]
  expect tab.texts(css(".story")) == [
    "Jumps from N23. Lands at X43. Finishes at X47.",
    "Jumps from N23. Lands at W40. Finishes at X47.",
  ]
  expect lowest_releases(tab) == ["36 cm along, 92.5 cm high", "31 cm along, 96.9 cm high"]
}

test "Too fast for the hill has no skid, and its lowest releases are before the hill" {
  tab = open_wall(Example.hump.text)
  wait(1s)
  expect tab.texts(css(".time")) == ["1.17 s", "1.26 s"]
  expect tab.texts(css(".story")) == [
    "Flies off at R19. Lands at W42. Finishes at V47.",
    "Flies off at R19. Lands at W39. Finishes at V47.",
  ]
  expect lowest_releases(tab) == ["75 cm along, 52.1 cm high", "75 cm along, 52.1 cm high"]
}

test "Loop and leap is safe in the top of its green, and on felt nowhere" {
  tab = open_tab("/")
  wait(1s)
  expect green(tab, :solid) == "0-36" and green(tab, :hollow) == "0-31"
  expect safe(tab, :solid) == "0-25" and safe(tab, :hollow) == "0-21"
  expect lowest_safe_releases(tab) == ["25 cm along, 102.2 cm high", "21 cm along, 105.8 cm high"]
  tab.click("Use the lowest safe release for the hollow ball")
  expect tab.texts(css("output")) == ["21 cm along, 105.8 cm high"]

  tab.click("Felt")
  expect lowest_safe_releases(tab) == ["Trying the margins…", "Trying the margins…"]
  expect tab.count(css(".ranges line, .safe-stripe")) == 0
  wait(1s)
  expect green(tab, :solid) == "0-15" and green(tab, :hollow) == "0-12"
  expect lowest_safe_releases(tab) == ["None is safe", "None is safe"]
  expect tab.is_disabled("Use the lowest safe release for the solid ball")
}

test "on Switchbacks, the lowest safe release is past the tube" {
  tab = open_wall(Example.switchbacks.text)
  wait(2s)
  expect safe(tab, :solid) == "0-40 135-167 220-233" and tab.count(css(".safe-stripe.solid")) == 3
  tab.click("Use the lowest safe release for the solid ball")
  expect tab.value("Release point") == "233"
}

// The ramp has a slope of 3 in 4, so the stripe goes 0.8 cm across and 0.6 down for each mark.
test "the safe marks are painted within the green, on the bar and on the wall" {
  tab = open_wall("plastic.solid-0-A1-G9")
  wait(1s)
  expect green(tab, :solid) == "0-49" and safe(tab, :solid) == "0-46"
  stripe = tab.attribute(css(".safe-stripe"), "d") else ""
  expect stripe.starts_with("M7.04 2.28") and stripe.ends_with("L43.84 29.88")
}

// Before there were safe marks, this wall's green took 180 ms by the test's clock.
test "the green waits for no safe marks, even those of other tracks that are being tried" {
  tab = open_wall(Example.fastest_way.text)
  wait(200ms)
  tab.click("Felt")
  wait(180ms)
  expect green(tab, :solid) != "" and green(tab, :hollow) != ""
  expect lowest_safe_releases(tab) == ["Trying the margins…", "Trying the margins…"]
}
