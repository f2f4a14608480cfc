import test_tabs { css, open_tab, wait }

with test_tabs

test "the page opens on a track with a loop and a jump" {
  tab = open_tab("/")
  expect tab.count(css(".bracket")) == 13 and tab.count(css(".channel")) == 11
}

test "How it works tells of skids, and of where a ball may be let go" {
  topics = open_tab("/").texts(css("[aria-label='How it works'] strong"))
  expect topics.has("Changing walls costs speed.") and topics.has("The holes say where to let go.")
}

test "How it works tells of measuring and of safe releases, and their limit" {
  tab = open_tab("/")
  guide = css("[aria-label='How it works']")
  expect tab.has_text(guide, "Measure your own track.")
  expect tab.has_text(guide, "Only those three resistances are tried")
}

test "the page fits a phone, and the zoom buttons cover nothing" {
  tab = open_tab("/")
  tab.resize(each(360, 800, 1280), 800)
  tab.click("Add a track")
  expect not tab.overflows_horizontally(css("html"))
  zoom = tab.bounding_box(css(".zoomable-buttons"))
  expect tab.bounding_boxes(css(".board, .transport > *")).all(box => not box.overlaps(zoom))
}

test "random clicks and keys break nothing" {
  set_time_limit(180s)

  tab = open_tab("/")
  tab.run_random_steps(120)
  wait(1s)
}
