import test_tabs { BrowserTab, css, open_blank_tab }
import ./energy { Kind }

// A measurement as it's written after a surface: U2 to X47, with three solid times and two hollow.
pub const five_times = "_U2_X47_350-360-355_440-460"

// Opens the page with this wall already saved.
pub fn open_wall(text: Str) -> BrowserTab {
  tab = open_blank_tab()
  tab.visit("/")
  tab.store(:local, "marble-track", "\"{text}\"")
  tab.reload()
  tab
}

pub fn choose_example(tab: BrowserTab, title: Str) {
  tab.click("Examples")
  tab.click(title)
}

pub fn saved_wall(tab: BrowserTab) -> Text {
  (tab.stored(:local, "marble-track") else "").replace("\"", "")
}

pub fn bracket_count(tab: BrowserTab) -> Int { tab.count(css(".bracket")) }

// What the release panel says for the solid ball and for the hollow one.
pub fn lowest_releases(tab: BrowserTab) -> List<Text> { tab.texts(css(".answer span")) }

pub fn lowest_safe_releases(tab: BrowserTab) -> List<Text> { tab.texts(css(".safe span")) }

// The first and last mark of each green range under the slider, such as "0-51 130-278".
pub fn green(tab: BrowserTab, kind: Kind) -> Text {
  ranges_of(tab, ".ranges.{kind.name} rect", bar => {
    (number(tab, bar, "x"), number(tab, bar, "x") + number(tab, bar, "width"))
  })
}

// The same, of the safe ranges.
pub fn safe(tab: BrowserTab, kind: Kind) -> Text {
  ranges_of(
    tab,
    ".ranges.{kind.name} line",
    bar => (number(tab, bar, "x1"), number(tab, bar, "x2")),
  )
}

// `sides` gives a bar's left and right. Each mark is one unit wide.
fn ranges_of(tab: BrowserTab, bars: Str, sides: fn(Str) -> (Int, Int)) -> Text {
  ranges = List.filled_by(tab.count(css(bars)), index => {
    (left, right) = sides(css("{bars}:nth-of-type({index + 1})"))
    "{left}-{right - 1}"
  })

  ranges.join(" ")
}

fn number(tab: BrowserTab, target: Str, attribute: Str) -> Int {
  tab.attribute(target, attribute)?.to_int() else panic("it has no such number")
}
