// Helpers for the tests of the three tables.
import test_tabs { BrowserTab, css, open_tab, role }

pub fn open_screen(title: Str) -> BrowserTab {
  tab = open_tab("/")
  tab.click(role(:tab, title))
  tab
}

pub fn row(tab: BrowserTab, name: Str) -> Text {
  tab.texts(css("tr:has([aria-label='Change {name}']) td")).join(" | ")
}
