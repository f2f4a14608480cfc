import test_tabs { BrowserTab, open_blank_tab }

// Opens the page with this wall already saved.
pub fn open_wall(text: Str) -> BrowserTab {
  tab = open_blank_tab()
  tab.visit("/")
  tab.store(:local, "marble-track", "\"{text}\"")
  tab.reload()
  tab
}

pub fn saved_wall(tab: BrowserTab) -> Text {
  (tab.stored(:local, "marble-track") else "").replace("\"", "")
}
