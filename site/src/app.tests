import test_tabs { css, open_tab, role }

with test_tabs

test "every screen fits a phone" {
  set_time_limit(120s)
  tab = open_tab("/")
  tab.resize(360, 740)
  for title in ["Parcels", "Batteries", "Aircraft", "Board"] {
    tab.click(role(:tab, title))
    expect not tab.overflows_horizontally(css("html"))
  }

  tab.click("Fill the 08:00 slot")
  expect not tab.overflows_horizontally(css("dialog"))
}
