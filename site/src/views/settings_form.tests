import test_tabs { BrowserTab, css, open_tab }

with test_tabs

fn with_settings(entries: [(Str, Str)]) -> BrowserTab {
  tab = open_tab("/")
  tab.click("Base settings")
  for (field, entry) in entries { tab.type(field, entry) }
  tab.click("Save")
  tab
}

test "a higher reserve holds the flights that would land under it" {
  tab = with_settings([("Reserve (%)", "25")])
  expect tab.texts(css(".flight.held .clinic")) == ["Kibogora", "Nyamata", "Kibilizi"]
  expect tab.is_visible("B5 would return with 24.0%, and has to stay above 25%.")
}

test "slower cooling, charging and turning around hold the flights that would leave too soon" {
  tab = with_settings([
    ("Cooling (minutes)", "50"),
    ("Charger power (W)", "600"),
    ("Turnaround (minutes)", "30"),
  ])

  // B5 lands at 07:38 and needs 350 Wh. Kagoma lands at 08:33.
  expect tab.is_visible("B5 isn't cooled and charged until 09:03. Kagoma isn't free until 09:03.")
}

test "the slots can start at another time, and run past midnight" {
  tab = with_settings([
    ("First launch", "20:30"),
    ("Minutes between slots", "20"),
    ("Number of slots", "13"),
  ])
  launches = tab.texts(css(".launch"))
  expect launches.size == 13 and launches[1] == "20:50" and launches[12] == "00:30 +1"
}

test "a slot that has a flight can't be cut" {
  tab = open_tab("/")
  tab.click("Base settings")
  tab.type("Number of slots", "12")
  expect tab.is_visible("The flights on the board need 13 slots. Move the last ones first.")
  expect tab.is_disabled("Save")
}
