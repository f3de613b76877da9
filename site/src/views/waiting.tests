import test_tabs { css, open_tab }
import ../rules/battery { BatteryId }
import ../rules/examples { pair, routine, urgent }
import ./days { day_with, fast_and_slow_day, open_day, to }
import ./steps { launches, outlooks }

with test_tabs

test "waiting parcels are listed with the soonest that each could arrive" {
  tab = open_tab("/")
  expect tab.texts(css(".waiting .clinic")) == ["Muhororo", "Gisenyi", "Kaduha"]
  expect tab.texts(css(".outlook, .waiting .footnote")) == [
    "Could arrive by 08:11",
    "Might delay an urgent parcel",
    "Might delay an urgent parcel",
    "Routine parcels wait for the urgent one for Kibogora, since they might delay it.",
  ]
  tab.click("Swap for Kibogora")

  // They'd leave at 08:00, 09:45 and 10:15, and take 11, 37 and 26 minutes.
  expect tab.texts(css(".outlook, .waiting .footnote"))
    == ["Could arrive by 08:11", "Could arrive by 10:22", "Could arrive by 10:41"]
}

test "filling the empty slots is one step, and says how it went" {
  tab = open_tab("/")
  tab.click("Fill empty slots")
  expect tab.is_visible("Found a slot for 1 of 3 parcels.")
  expect tab.texts(css(".waiting .clinic")) == ["Gisenyi", "Kaduha"]
  expect tab.texts(css(".slot:is(:nth-child(5), :nth-child(12)) .clinic")) == ["Muhororo"]

  // The held flight to Kibogora still has its swap to take.
  expect outlooks(tab) == ["Might delay an urgent parcel"; 2]
  tab.click("Undo")
  expect tab.count(css(".waiting .clinic")) == 3
  tab.click("Swap for Kibogora")
  tab.click("Fill empty slots")
  expect tab.is_visible("Found a slot for 3 of 3 parcels.")
  expect tab.texts(css(".slot:is(:nth-child(5), :nth-child(12)) .clinic"))
    == ["Muhororo", "Gisenyi"]
}

test "an empty slot says what it needs when no parcel is waiting" {
  tab = open_tab("/")
  tab.click("Swap for Kibogora")
  tab.click("Fill empty slots")
  expect tab.is_visible("No parcel is waiting.")
  tab.click("Fill the 09:15 slot")
  expect tab.has_text(css("dialog"), "A launch needs a waiting parcel")
}

test "an urgent parcel waits a slot for the fast aircraft, if that gets it there sooner" {
  parcels = [to("Gitwe", routine(10)), to("Kaduha", urgent(70))]
  tab = open_day(fast_and_slow_day(parcels, [(0, pair(1, 1, 1))]))
  expect outlooks(tab) == ["Could arrive by 08:05"]
  tab.click("Fill empty slots")
  expect launches(tab) == ["Gitwe A1 B1 arrives 07:05", "", "Kaduha A1 B2 arrives 08:05", ""]
}

test "a parcel that only a battery that's out of service could take says so" {
  var day = day_with([to("Gitwe", routine(10)), to("Kibogora", routine(200))], [])
  day.base.batteries[BatteryId(1)].is_in_service = false
  expect outlooks(open_day(day))
    == ["Beyond every battery's range", "No battery in service can take it"]
}

test "a waiting parcel's reason follows which batteries could take it, and which are in service" {
  set_time_limit(120s)

  // B1 could go 76 km, and B2 28 km.
  var day = day_with([routine(90), routine(50), routine(10)], [], healths: [100, 100])
  day.base.batteries[BatteryId(2)].health = 40
  (has_strong, has_weak) = (each(false, true), each(false, true))
  day.base.batteries[BatteryId(1)].is_in_service = has_strong
  day.base.batteries[BatteryId(2)].is_in_service = has_weak
  withdrawn = "No battery in service can take it"
  expect outlooks(open_day(day)) == [
    "Beyond every battery's range",
    if has_strong { "Could arrive by 07:30" } else { withdrawn },
    if has_strong or has_weak { "Could arrive by 07:06" } else { withdrawn },
  ]
}

test "filling gives an urgent parcel an empty slot even if its card is sooner, until that's undone" {
  set_time_limit(120s)
  parcels = [to("Nemba", routine(50)), to("Kaduha", urgent(50)), to("Gitwe", routine(10))]
  tab = open_day(day_with(parcels, [(0, pair(1, 1, 1))]))
  sooner = "Kaduha arrives at 07:30 in place of 09:30"
  expect tab.is_visible(sooner)
  expect outlooks(tab) == ["Could arrive by 09:30", "Might delay an urgent parcel"]

  tab.click("Fill empty slots")
  expect launches(tab)[0] == "Nemba A1 B1 arrives 07:30"
  expect launches(tab)[8] == "Kaduha A1 B1 arrives 09:30"
  expect tab.count(css(".trouble")) == 0 and outlooks(tab) == ["No empty slot will work"]
  tab.click("Undo")
  expect tab.is_visible(sooner)
}
