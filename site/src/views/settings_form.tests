import test_tabs { BrowserTab, css, open_tab }
import ../rules/examples { pair, urgent }
import ./days { day_with, open_day, to }

with test_tabs

fn save_settings(tab: BrowserTab, entries: [(Str, Str)]) {
  tab.click("Base settings")
  for (field, entry) in entries { tab.type(field, entry) }
  tab.click("Save")
}

test "a higher reserve holds the flights that would land under it" {
  tab = open_tab("/")
  save_settings(tab, [("Reserve (%)", "25")])
  expect tab.texts(css(".flight.held .clinic")) == ["Kibogora", "Nyamata", "Kibilizi"]
  expect tab.is_visible("B5 would return with 24.0%, and has to stay above 25%.")
}

test "slower cooling, charging and turning around hold the flights that would leave too soon" {
  tab = open_tab("/")
  save_settings(tab, [
    ("Cooling (minutes)", "50"),
    ("Charger power (W)", "600"),
    ("Turnaround (minutes)", "30"),
  ])

  // B5 lands at 07:38 and needs 350 Wh. Kagoma lands at 08:33.
  expect tab.is_visible("B5 isn't cooled and charged until 09:03. Kagoma isn't free until 09:03.")
}

test "the slots can start at another time, and run past midnight" {
  tab = open_tab("/")
  save_settings(tab, [
    ("First launch", "20:30"),
    ("Minutes between slots", "20"),
    ("Number of slots", "13"),
  ])
  launches = tab.texts(css(".launch"))
  expect launches.size == 13 and launches[1] == "20:50" and launches[12] == "00:30 +1"
}

test "a slot that has a flight can't be cut" {
  tab = open_tab("/")
  tab.click("Base settings")
  tab.type("Number of slots", "12")
  expect tab.is_visible("The flights on the board need 13 slots. Move the last ones first.")
  expect tab.is_disabled("Save")
}

test "closer slots can put a ready flight in the past, and its card then offers the next one" {
  var day = day_with([to("Kaduha", urgent(50))], [(2, pair(1, 1, 1))])
  day.set_now(7 * 60 + 25)
  tab = open_day(day)
  save_settings(tab, [("Minutes between slots", "10")])
  expect tab.texts(css(".trouble :is(h3, .reason, li)")) == [
    "Kaduha at 07:20 is held",
    "It has missed its slot.",
    "Kaduha moves from 07:20 to 07:30",
    "Kaduha arrives at 08:00 in place of 07:50",
  ]
}
