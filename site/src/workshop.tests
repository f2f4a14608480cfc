import test_tabs { BrowserTab, css, open_tab }
import ./page_helpers { open_wall, saved_wall }

with test_tabs

fn choose(tab: BrowserTab, example: Str) {
  tab.click("Examples")
  tab.click(example)
}

fn bracket_count(tab: BrowserTab) -> Int { tab.count(css(".bracket")) }

test "a change can be undone and redone, and outlasts a reload" {
  tab = open_tab("/")
  expect tab.is_disabled("Undo") and tab.is_disabled("Redo")
  choose(tab, "A plain ramp")
  choose(tab, "A plain ramp")
  tab.click("Undo")
  expect bracket_count(tab) == 13 and tab.is_disabled("Undo")
  tab.click("Redo")
  tab.reload()
  expect bracket_count(tab) == 2
}

test "Undo can't erase what another tab did" {
  (first, second) = (open_tab("/"), open_tab("/"))
  choose(first, "A plain ramp")
  choose(second, "Switchbacks")
  expect bracket_count(first) == 11 and first.is_disabled("Undo")
}

test "the page still works when nothing can be saved" {
  tab = open_tab("/")
  tab.set_storage_full(true)
  choose(tab, "A plain ramp")
  expect bracket_count(tab) == 2
}

test "a saved wall that uses a hole twice isn't opened" {
  expect bracket_count(open_wall("felt.solid-0-A1-B2-A1")) == 13
}

test "a copied link opens the wall elsewhere, once, and Undo brings back the wall that was there" {
  sender = open_wall("felt.hollow-7-A1-G9t-K30")
  sender.click("Copy link")
  (_, some(query)) = (sender.copied() else "").cut('?') else panic("no link was copied")
  friend = open_tab("/?{query}", browser: "phone")
  expect saved_wall(friend) == "felt.hollow-7-A1-G9t-K30"
  friend.click("Undo")
  friend.reload()
  expect bracket_count(friend) == 13
}

test "a damaged link leaves the saved wall alone" {
  tab = open_wall("felt.solid-0-A1-G9")
  tab.visit("/?wall=felt.solid-0-A1")
  expect tab.is_visible("That link is damaged, so here's your own wall.")
  expect saved_wall(tab) == "felt.solid-0-A1-G9"
}

test "a wall that a link replaced can be had back, after the link's tab is closed" {
  own = open_wall("felt.hollow-7-A1-G9t-K30")
  open_tab("/?wall=polished.solid-0-C3-T45").close()
  expect saved_wall(own) == "polished.solid-0-C3-T45"
  own.click("Earlier walls")
  own.click("Wall 1: 3 brackets, A1 to K30")
  expect saved_wall(own) == "felt.hollow-7-A1-G9t-K30"
}
