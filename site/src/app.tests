import test_tabs { css, open_tab }

with test_tabs

test "the page opens on a track with a loop and a jump" {
  tab = open_tab("/")
  expect tab.count(css(".bracket")) == 13 and tab.count(css(".channel")) == 11
}
