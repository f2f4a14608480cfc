import test_tabs { BrowserTab, css, open_blank_tab }
import ./energy { Kind }

// A measurement as it's written after a surface: U2 to X47, with three solid times and two hollow.
pub const five_times = "_U2_X47_350-360-355_440-460"

// Opens the page with this wall already saved.
pub fn open_wall(text: Str) -> BrowserTab {
  tab = open_blank_tab()
  tab.visit("/")
  tab.store(:local, "marble-track", "\"{text}\"")
  tab.reload()
  tab
}

pub fn choose_example(tab: BrowserTab, title: Str) {
  tab.click("Examples")
  tab.click(title)
}

pub fn saved_wall(tab: BrowserTab) -> Text {
  (tab.stored(:local, "marble-track") else "").replace("\"", "")
}

// The first and last mark of each green range under the slider, such as "0-51 130-278".
pub fn green(tab: BrowserTab, kind: Kind) -> Text {
  bars = ".ranges.{kind.name} rect"
  ranges = List.filled_by(tab.count(css(bars)), index => {
    bar = css("{bars}:nth-of-type({index + 1})")
    first = tab.attribute(bar, "x")?.to_int() else panic("it has no start")
    width = tab.attribute(bar, "width")?.to_int() else panic("it has no width")
    "{first}-{first + width - 1}"
  })

  ranges.join(" ")
}

// The same, of the safe ranges.
pub fn safe(tab: BrowserTab, kind: Kind) -> Text {
  bars = ".ranges.{kind.name} line"
  ranges = List.filled_by(tab.count(css(bars)), index => {
    bar = css("{bars}:nth-of-type({index + 1})")
    first = tab.attribute(bar, "x1")?.to_int() else panic("it has no start")
    end = tab.attribute(bar, "x2")?.to_int() else panic("it has no end")
    "{first}-{end - 1}"
  })

  ranges.join(" ")
}
