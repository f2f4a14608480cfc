import test_tabs { BrowserTab, css, open_tab, role, wait }
import ./page_helpers { choose_example }

with test_tabs

fn clock(tab: BrowserTab) -> Text { tab.texts(role(:timer))[0] }

test "the race plays at half speed, pauses, ends with the last ball and plays again" {
  tab = open_tab("/")
  wait(1s)
  expect clock(tab) == "0.00 s"
  tab.click("Let go")
  wait(1s)
  tab.click("Pause")
  wait(1s)
  expect clock(tab) == "0.50 s"
  tab.click("1×")
  tab.click("Go on")
  wait(1500ms)
  expect clock(tab) == "1.85 s" and tab.texts(css(".time")) == ["1.75 s", "1.85 s"]
  expect tab.count(css(".ball[transform='translate(235.00 120.00)']")) == 2
  tab.click("Again")
  expect clock(tab) == "0.00 s"
}

test "the race plays at quarter speed, and sliding its clock pauses it there" {
  tab = open_tab("/")
  choose_example(tab, "A plain ramp")
  tab.click("¼×")
  tab.click("Let go")
  wait(2s)
  expect clock(tab) == "0.50 s"
  tab.type("Race clock", "100")
  wait(1s)
  expect clock(tab) == "1.00 s" and tab.is_visible("Go on")
  expect tab.texts(css(".speed")) == ["2.7 m/s"]
  expect tab.attribute(css(".energy"), "aria-label") == "Height 52%, Speed 33%, Spin 13%, Lost 2%"
}
