import test_tabs { css }
import ./page_helpers { open_wall, saved_wall }

with test_tabs

test "a move is undone and redone by key, and after Escape, Delete removes nothing" {
  (before, moved) = ("felt.solid-0-A1-E9-I17-Q41", "felt.solid-0-A1-F9-I17-Q41")
  tab = open_wall(before)
  tab.press_in("Red bracket 2 at E9", "down")
  expect saved_wall(tab) == moved
  tab.press("ctrl+z")
  expect saved_wall(tab) == before
  tab.press("ctrl+shift+z")
  expect saved_wall(tab) == moved and tab.is_visible("Bracket 2 at F9")
  tab.press("escape")
  expect not tab.is_visible("Bracket 2 at F9")
  tab.press("delete")
  expect saved_wall(tab) == moved
}

test "Space and Enter each go from a bracket to its tools" {
  tab = open_wall("felt.solid-0-A1-E9-I17-Q41")
  tab.press_in("Red bracket 2 at E9", each("space", "enter"))
  expect tab.is_focused(css("#tools")) and tab.is_visible("Bracket 2 at E9")
}
