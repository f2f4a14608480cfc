import test_tabs { BrowserTab, css, open_tab, role, wait }
import ./page_helpers { choose_example, five_times, green, open_wall, safe, saved_wall }

with test_tabs

// Opens the form, and types each ball's times into its first boxes.
fn fill_in(tab: BrowserTab, top: Str, bottom: Str, solid: Str, hollow: Str = "") {
  tab.click(role(:button, "Measure our track"))
  tab.type("Top hole", top)
  tab.type("Bottom hole", bottom)
  for box, time in solid.words().list() { tab.type("Solid time {box + 1}", time) }
  for box, time in hollow.words().list() { tab.type("Hollow time {box + 1}", time) }
}

fn figures(tab: BrowserTab) -> List<Text> { tab.texts(css(".measured p")) }

const five_times_figures: List<Text> = [
  "Rolling resistance, measured from U2 to X47",
  "Solid: timed at 3.50, 3.60, 3.55 s.",
  "Least 0.0109, likely 0.0155, most 0.0195",
  "Hollow: timed at 4.40, 4.60 s.",
  "Least 0.0251, likely 0.0287, most 0.0319",
]

test "accepting a measurement chooses Measured, and is one step to undo" {
  tab = open_wall("plastic.both-0-U2-X47")
  expect not tab.is_visible("Measured")
  fill_in(tab, "U2", "X47", "3.50 3.6 3.55", hollow: "4.40 4.60")
  tab.click("Accept")
  expect tab.count(css("dialog")) == 0 and tab.attribute("Measured", "aria-pressed") == "true"
  expect figures(tab) == five_times_figures and tab.texts(css(".time")) == ["3.55 s", "4.50 s"]
  expect saved_wall(tab) == "measured{five_times}.both-0-U2-X47"
  tab.click("Undo")
  expect saved_wall(tab) == "plastic.both-0-U2-X47" and figures(tab) == []
  expect tab.is_disabled("Undo")
}

test "a measurement stays on another surface and can be edited, and an untimed ball borrows" {
  tab = open_wall("measured{five_times}.both-0-U2-X47")
  tab.click("Felt")
  expect figures(tab) == five_times_figures
  tab.click(role(:button, "Measure our track"))
  expect tab.value("Bottom hole") == "X47" and tab.value("Hollow time 2") == "4.60"
  tab.type("Hollow time 1", "")
  tab.type("Hollow time 2", "")
  tab.press("enter")
  expect figures(tab)[3..] == [
    "Hollow: no times, so it borrows the solid ball's.",
    "Least 0.0109, likely 0.0155, most 0.0195",
  ]
  expect tab.texts(css(".time")) == ["3.55 s", "3.87 s"]
}

test "a refusal says why, changes nothing, and keeps what was typed" {
  tab = open_wall("felt.solid-0-A1-K9")
  fill_in(tab, "u2", "X47", "")
  for (time, why) in [
    ("", "Enter at least one time."),
    ("3.00", "3.11 s"),
    ("abc", "Solid time 1 must be"),
    ("25", "Solid time 1 must be"),
  ] {
    tab.type("Solid time 1", time)
    tab.click("Accept")
    expect tab.has_text(css("dialog .alert"), why)
    expect tab.value("Top hole") == "u2" and tab.value("Solid time 1") == time
  }

  tab.click("Cancel")
  expect saved_wall(tab) == "felt.solid-0-A1-K9" and tab.is_disabled("Undo")
}

test "keys that are pressed in the form don't reach the wall" {
  tab = open_wall("felt.solid-0-A1-F6-K19")
  tab.focus("Red bracket 2 at F6")
  fill_in(tab, "U2", "X47", "3.55")
  for key in ["p", "backspace", "delete"] { tab.press_in("Cancel", key) }
  tab.press("escape")
  expect tab.count(css("dialog")) == 0 and tab.is_visible("Let go")
  expect saved_wall(tab) == "felt.solid-0-A1-F6-K19"
}

test "a reload, and the copied link in a fresh browser, show the same times and figures" {
  tab = open_wall("measured{five_times}.solid-0-U2-X47")
  choose_example(tab, "Loop and leap")
  expect tab.attribute("Plastic", "aria-pressed") == "true"
  tab.click("Measured")
  tab.click("Copy link")
  (_, some(query)) = (tab.copied() else "").cut('?') else panic("no link was copied")
  tab.reload()
  for shown in [tab, open_tab("/?{query}", browser: "phone")] {
    wait(1s)
    expect figures(shown) == five_times_figures
    expect green(shown, :solid) == "0-36" and green(shown, :hollow) == "0-24"
    expect safe(shown, :solid) == "0-31" and safe(shown, :hollow) == "0-20"
  }
}

test "the hollow ball wins where it was measured to be quicker, and the guide allows for that" {
  tab = open_wall("plastic.both-0-U2-X47")
  fill_in(tab, "U2", "X47", "4.50", hollow: "3.60")
  tab.click("Accept")
  expect figures(tab)[2].contains("likely 0.0348") and figures(tab)[4].contains("likely 0.0074")
  expect tab.texts(css(".results h3")) == ["Red hollow", "Red solid"]
  expect tab.has_text(css("[aria-label='How it works']"), "the hollow one can win")
}

test "the four surfaces and the form fit a phone" {
  tab = open_wall("measured{five_times}.solid-0-U2-X47")
  tab.resize(each(320, 1280), 800)
  expect not tab.overflows_horizontally(css("html, .card"))
  tab.click(role(:button, "Measure our track"))
  tab.type("Solid time 1", "20.00")
  expect not tab.overflows_horizontally(css("dialog, dialog input"))
}
