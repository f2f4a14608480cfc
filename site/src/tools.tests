import test_tabs { BrowserTab, css }
import ./page_helpers { open_wall, saved_wall }

with test_tabs

test "each button adds what it says" {
  tab = open_wall("felt.solid-0-A1-Q41")
  (button, holes) = each(
    ("Hill", "A1-J11-H21-M31-Q41"),
    ("Loop", "A1-M20-J24-G21-J18-M22-Q41"),
    ("Jump", "A1-I11-H21g-N31-Q41"),
    ("Bracket", "A1-I21-Q41"),
    ("More track", "A1-Q41-S46"),
  )
  tab.click(button)
  expect saved_wall(tab) == "felt.solid-0-{holes}"
}

test "a shape goes after the picked bracket, and says so if there's no room there" {
  tab = open_wall("felt.solid-0-A1-E5-I13-Q41")
  tab.focus("Red bracket 1 at A1")
  tab.click("Hill")
  expect tab.is_visible("There's no room for that here. Move the brackets apart first.")
  tab.focus("Red bracket 2 at E5")
  tab.click("Hill")
  expect saved_wall(tab) == "felt.solid-0-A1-E5-H7-F9-H11-I13-Q41"
}

test "a stretch becomes a tube or a gap, unless that would leave a piece loose" {
  tab = open_wall("felt.solid-0-A1-E9-I17-Q41")
  tab.focus("Red bracket 1 at A1")
  tab.click("Gap")
  expect tab.is_visible("Each piece of track needs a bracket at both ends.")
  tab.click("Tube")
  tab.focus("Red bracket 2 at E9")
  tab.click("Gap")
  expect saved_wall(tab) == "felt.solid-0-A1t-E9g-I17-Q41"
  expect tab.count(css(".channel")) == 2 and tab.count(css(".channel.tube")) == 1
}

test "brackets can be removed until two are left" {
  tab = open_wall("felt.solid-0-A1-E9-I17-Q41")
  tab.press("delete")
  tab.focus("Red bracket 4 at Q41")
  expect tab.is_visible("This is the finish.")
  tab.click("Remove bracket")
  tab.press(each("delete", "backspace"))
  tab.press("delete")
  expect saved_wall(tab) == "felt.solid-0-A1-E9" and tab.is_focused("Red bracket 2 at E9")
}

test "undoing a new bracket leaves nothing picked" {
  tab = open_wall("felt.solid-0-A1-E9")
  tab.click("More track")
  expect tab.is_visible("Remove bracket")
  tab.click("Undo")
  expect not tab.is_visible("Remove bracket")
}

fn tab_on_to(tab: BrowserTab, target: Str) {
  for _ in 0..40 {
    if tab.is_visible(target) and tab.is_focused(target) { return }
    tab.press("tab")
  }

  panic("Tab never reaches it")
}

// Presses a bracket and then a button, with nothing but Tab and Enter.
fn use_by_keys(tab: BrowserTab, bracket: Str, button: Str) {
  for target in [bracket, button] {
    tab_on_to(tab, target)
    tab.press("enter")
  }
}

test "a stretch is made a tube with only the keyboard" {
  tab = open_wall("felt.solid-0-A1-E9-I17-Q41")
  use_by_keys(tab, "Red bracket 2 at E9", "Tube")
  expect saved_wall(tab) == "felt.solid-0-A1-E9t-I17-Q41"
}

test "every tool does the same by keyboard as by mouse, for a bracket of either track" {
  set_time_limit(120s)

  bracket = each("Red bracket 2 at E9", "Blue bracket 2 at M9")
  wall = "felt.solid-0-A1-E9t-I21-K30-Q47.solid-0-J1-M9t-Q21-S30-W47"
  tab = open_wall(wall)
  for tool in ["Hill", "Loop", "Jump", "Bracket", "More track", "Open", "Gap", "Remove bracket"] {
    tab.click(bracket)
    tab.click(tool)
    by_mouse = saved_wall(tab)
    tab.click("Undo")
    use_by_keys(tab, bracket, tool)
    expect saved_wall(tab) == by_mouse and by_mouse != wall
    tab.click("Undo")
  }
}
