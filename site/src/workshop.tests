import test_tabs { open_tab }
import ./page_helpers { bracket_count, choose_example, five_times, open_wall, saved_wall }

with test_tabs

test "a change can be undone and redone, and outlasts a reload" {
  tab = open_tab("/")
  expect tab.is_disabled("Undo") and tab.is_disabled("Redo")
  choose_example(tab, "A plain ramp")
  choose_example(tab, "A plain ramp")
  tab.click("Undo")
  expect bracket_count(tab) == 13 and tab.is_disabled("Undo")
  tab.click("Redo")
  tab.reload()
  expect bracket_count(tab) == 2
}

test "Undo can't erase what another tab did" {
  (first, second) = (open_tab("/"), open_tab("/"))
  choose_example(first, "A plain ramp")
  choose_example(second, "Switchbacks")
  expect bracket_count(first) == 11 and first.is_disabled("Undo")
}

test "the page still works when nothing can be saved" {
  tab = open_tab("/")
  tab.set_storage_full(true)
  choose_example(tab, "A plain ramp")
  expect bracket_count(tab) == 2
}

test "a saved wall that uses a hole twice isn't opened" {
  expect bracket_count(open_wall("felt.solid-0-A1-B2-A1")) == 13
}

test "a copied link opens the wall elsewhere, once, and Undo brings back the wall that was there" {
  sender = open_wall("felt.hollow-7-A1-G9t-K30")
  sender.click("Copy link")
  (_, some(query)) = (sender.copied() else "").cut('?') else panic("no link was copied")
  friend = open_tab("/?{query}", browser: "phone")
  expect saved_wall(friend) == "felt.hollow-7-A1-G9t-K30"
  friend.click("Undo")
  friend.reload()
  expect bracket_count(friend) == 13
}

test "a damaged link leaves the saved wall alone" {
  tab = open_wall("felt.solid-0-A1-G9")
  tab.visit("/?wall=felt.solid-0-A1")
  expect tab.is_visible("That link is damaged, so here's your own wall.")
  expect saved_wall(tab) == "felt.solid-0-A1-G9" and tab.address() == "/"
}

test "a link whose measurement is refused is damaged, and leaves ours alone" {
  tab = open_wall("measured{five_times}.solid-0-A1-G9")
  tab.visit("/?wall=measured_U2_X47_300_.solid-0-A1-K9")
  expect tab.is_visible("That link is damaged, so here's your own wall.")
  expect saved_wall(tab) == "measured{five_times}.solid-0-A1-G9"
}
