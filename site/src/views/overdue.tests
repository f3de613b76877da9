// What the board does for routine parcels while a flight is overdue.
import test_tabs { css }
import ../rules/aircraft { AircraftId }
import ../rules/day { Day }
import ../rules/examples { pair, routine, urgent }
import ../rules/parcel { Parcel }
import ../rules/plan { Pairing }
import ./days { day_with, open_day, to }
import ./steps { land, launches, outlooks }

with test_tabs

// Gitwe left at 07:00 on A1 and B1, and was due back at 07:12.
fn at_twenty_past(flights: [(Int, Pairing)]) -> Day {
  parcels = [
    to("Gitwe", routine(10)),
    to("Nemba", routine(50)),
    to("Kaduha", urgent(50), packed_at: 7 * 60 + 45),
  ]

  var day = day_with(parcels, [(0, pair(1, 1, 1))] + flights, healths: [100, 100], aircraft: 3)
  day.launch(0, pair(1, 1, 1))
  day.set_now(7 * 60 + 20)
  day
}

test "a routine parcel's swap doesn't give a ready urgent flight an overdue battery" {
  tab = open_day(at_twenty_past([(2, pair(2, 2, 1)), (3, pair(3, 3, 2))]))
  tab.click("Swap for Nemba")
  expect launches(tab)[3] == "Kaduha A3 B2 arrives 08:15"
}

test "a routine parcel's swap doesn't leave a waiting urgent one only an overdue battery" {
  tab = open_day(at_twenty_past([(2, pair(2, 2, 1))]))
  expect tab.texts(css(".swap li")) == []
  tab.click("Fill empty slots")
  expect launches(tab)[3] == "Kaduha A2 B2 arrives 08:15"
  expect tab.is_visible("Swap for Nemba")
}

test "routine parcels wait for an urgent one that could go, until the overdue flight has landed" {
  set_time_limit(120s)
  var day = at_twenty_past([])
  day.remove_aircraft(AircraftId(3))
  tab = open_day(day)
  waits = "Routine parcels wait for the urgent one for Kaduha, since they might delay it."
  expect tab.texts(css(".trouble h3")) == ["Gitwe at 07:00 is overdue"] and tab.is_visible(waits)
  expect outlooks(tab) == ["Could arrive by 08:15", "Might delay an urgent parcel"]

  land(tab, "Gitwe", "07:20", "87")
  expect not tab.is_visible(waits)
  expect outlooks(tab) == ["Could arrive by 08:15", "Could arrive by 08:00"]
}

test "filling gives an urgent parcel nothing overdue, if it arrives as soon without" {
  tab = open_day(at_twenty_past([]))
  tab.click("Fill empty slots")
  expect launches(tab)[3] == "Kaduha A2 B2 arrives 08:15"
}

test "a routine parcel's swap doesn't move an urgent flight to an overdue aircraft" {
  parcels = [
    to("Gitwe", routine(10)),
    to("Kaduha", urgent(50)),
    to("Nemba", Parcel { ..routine(20), weight: 3000 }),
  ]

  flights = [(0, pair(1, 1, 1)), (9, pair(2, 2, 2)), (10, pair(3, 2, 3))]
  var day = day_with(parcels, flights, healths: [100, 100, 100])
  day.launch(0, pair(1, 1, 1))
  day.set_now(9 * 60 + 5)
  day.base.aircraft[AircraftId(1)].max_load = 2500
  day.base.aircraft[AircraftId(2)].max_load = 4000
  tab = open_day(day)
  tab.click("Swap for Nemba")
  tab.click("Launch Kaduha")
  expect launches(tab)[9] == "Kaduha A2 B2 arrives 09:45" and tab.is_visible("Land Kaduha")
}
