import test_tabs { css, open_tab }
import ../rules/examples { pair, routine, urgent }
import ./days { fast_and_slow_day, launches, open_day, to }

with test_tabs

test "waiting parcels are listed with the soonest that each could arrive" {
  tab = open_tab("/")
  expect tab.texts(css(".waiting .clinic")) == ["Muhororo", "Gisenyi", "Kaduha"]

  // They'd leave at 08:00, 09:45 and 10:15, and take 11, 37 and 26 minutes.
  expect tab.texts(css(".outlook"))
    == ["Could arrive by 08:11", "Could arrive by 10:22", "Could arrive by 10:41"]
}

test "filling the empty slots is one step, and says how it went" {
  tab = open_tab("/")
  tab.click(css(".waiting .clinic", text: "Kaduha"))
  tab.type("Distance one way (km)", "48")
  tab.click("Save")
  tab.click("Fill empty slots")
  expect tab.is_visible("Found a slot for 2 of 3 parcels.")
  expect tab.texts(css(".waiting .clinic")) == ["Kaduha"]
  expect tab.texts(css(".slot:is(:nth-child(5), :nth-child(12)) .clinic"))
    == ["Muhororo", "Gisenyi"]

  // Gisenyi has taken B2, and the held flight to Kibogora needs B1.
  expect tab.texts(css(".outlook")) == ["Might delay an urgent parcel"]
  tab.click("Undo")
  expect tab.count(css(".waiting .clinic")) == 3
}

test "an empty slot says what it needs when no parcel is waiting" {
  tab = open_tab("/")
  tab.click("Swap for Kibogora")
  tab.click("Fill empty slots")
  expect tab.is_visible("No parcel is waiting.")
  tab.click("Fill the 09:15 slot")
  expect tab.has_text(css("dialog"), "A launch needs a waiting parcel")
}

test "an urgent parcel waits a slot for the fast aircraft, if that gets it there sooner" {
  parcels = [to("Gitwe", routine(10)), to("Kaduha", urgent(70))]
  tab = open_day(fast_and_slow_day(parcels, [(0, pair(1, 1, 1))]))
  expect tab.texts(css(".outlook")) == ["Could arrive by 08:05"]
  tab.click("Fill empty slots")
  expect launches(tab) == ["Gitwe A1 B1 arrives 07:05", "", "Kaduha A1 B2 arrives 08:05", ""]
}
