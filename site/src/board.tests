import test_tabs { BrowserTab, css, open_tab, role }

with test_tabs

fn ready(tab: BrowserTab) -> Text { tab.texts(css(".summary dd"))[0] }

test "a change can be undone and redone, by the buttons or the keys" {
  tab = open_tab("/")
  expect tab.is_disabled("Undo") and tab.is_disabled("Redo")
  tab.click("Swap for Kibogora")
  tab.click("Undo")
  expect ready(tab) == "7 of 12" and tab.is_disabled("Undo")
  tab.click("Redo")
  expect ready(tab) == "8 of 12"
  tab.press("ctrl+z")
  expect ready(tab) == "7 of 12"
  tab.press("ctrl+shift+z")
  expect ready(tab) == "8 of 12"
}

test "the day outlasts a reload" {
  tab = open_tab("/")
  tab.click("Swap for Kibogora")
  tab.reload()
  expect ready(tab) == "8 of 12"
}

test "two tabs share the day, and Undo in one can't erase the other's work" {
  (first, second) = (open_tab("/"), open_tab("/"))
  first.click("Swap for Kibogora")
  second.click("Swap for Kibilizi")
  expect ready(first) == "9 of 12" and first.is_disabled("Undo")
}

test "the page says when it's showing the sample, and when a saved day is damaged" {
  tab = open_tab("/")
  notice = "This is a sample morning, with made-up figures."
  expect tab.is_visible(notice)
  tab.click("Swap for Kibogora")
  expect not tab.is_visible(notice)
  tab.store(:local, "day", "not a day")
  tab.reload()
  expect tab.is_visible("The saved day couldn't be read, so this is the sample.")
}
