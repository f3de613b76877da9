import test_tabs { css, open_tab }

with test_tabs

test "the estimates follow the wind, and a run of changes to it is undone at once" {
  tab = open_tab("/")
  tab.click("Swap for Kibogora")
  tab.type("Wind speed", "20")
  tab.type("Wind speed", "25")
  tab.type("Wind from", "S")

  // Nyanza is now 24 minutes out at 528 W, and 15 minutes back at 480 W.
  expect tab.is_visible("25 km/h") and tab.texts(css(".slot .energy"))[0] == "uses 362 Wh"
  tab.click("Undo")
  expect tab.is_visible("18 km/h") and tab.texts(css(".summary dd"))[0] == "8 of 12"
  tab.type("Wind speed", "5")
  tab.click("Undo")
  expect tab.is_visible("18 km/h") and tab.texts(css(".summary dd"))[0] == "8 of 12"
}

test "a gale holds every flight, and the urgent ones are listed first" {
  tab = open_tab("/")
  tab.type("Wind speed", "55")
  expect tab.texts(css(".summary dd")) == ["0 of 12", "0 of 3", "9", "None"]
  expect tab.texts(css(".trouble h3"))
    == ["Nyanza at 07:00 is held", "Kibogora at 07:45 is held", "Gitwe at 07:15 is held"]
  tab.click("Show 6 more")
  expect tab.count(css(".no-swap")) == 9
}
