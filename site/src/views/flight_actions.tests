import test_tabs { BrowserTab, css, open_tab, role }
import ../rules/aircraft { AircraftId }
import ../rules/battery { BatteryId }
import ../rules/examples { pair, routine, urgent }
import ./days { day_with, kaduha_and_gitwe, open_day, to }
import ./steps { figures, launches, now, pick, verdicts }
import ./tables { row }

with test_tabs

const kaduha_flying =
  "Kaduha, back 08:00, full again 08:51, 47.0%, uses 530 Wh, Flying, arrives 07:30"

test "wind, removals, settings, emptying and a reload leave a launched flight alone" {
  set_time_limit(120s)
  var day = day_with(kaduha_and_gitwe, [(0, pair(1, 1, 1)), (2, pair(2, 2, 1))])
  day.base.aircraft[AircraftId(1)].max_wind = 30
  tab = open_day(day)
  expect verdicts(tab) == ["Ready", "Held"] and not tab.is_visible("Launch Gitwe")
  tab.click("Launch Kaduha")
  tab.type("Wind speed", "35")
  tab.type("Wind from", "N")
  expect figures(tab, 0) == kaduha_flying and verdicts(tab) == ["Flying", "Held"]
  expect tab.texts(css(".summary dd")) == ["0 of 1", "0 of 0", "1", "08:00", "1", "0"]

  for (screen, name) in [("Parcels", "Kaduha"), ("Aircraft", "A1"), ("Batteries", "B1")] {
    tab.click(role(:tab, screen))
    tab.click("Change {name}")
    expect tab.is_disabled("Remove")
    expect tab.is_visible("This can't be removed, since Kaduha at 07:00 has been launched.")
    tab.click("Cancel")
  }

  expect row(tab, "B1").ends_with("| 0 | 1 | 08:51")
  tab.click(role(:tab, "Parcels"))
  expect row(tab, "Kaduha").ends_with("| Flying since 07:00 | 07:30")
  tab.click(role(:tab, "Board"))
  tab.click("Base settings")
  tab.type("First launch", "07:30")
  expect tab.is_visible("The slots' times can't change once a flight has been launched.")
  expect tab.is_disabled("Save")
  tab.click("Cancel")

  pick(tab, "Empty every slot")
  expect tab.texts(css(".waiting .clinic")) == ["Gitwe"]
  tab.reload()
  expect figures(tab, 0) == kaduha_flying
}

test "a launch asks before it passes a ready flight, and one Undo takes it all back" {
  set_time_limit(120s)
  parcels = [to("Kaduha", urgent(50)), to("Gitwe", routine(10))]
  tab = open_day(day_with(parcels, [(0, pair(1, 1, 1)), (1, pair(2, 2, 2))], healths: [100, 100]))
  tab.click("Launch Gitwe")
  expect tab.is_visible("Kaduha at 07:00 would miss its slot, and be held.")
  tab.click("Cancel")
  expect now(tab) == "07:00" and verdicts(tab) == ["Ready", "Ready"] and tab.is_disabled("Undo")

  tab.click("Launch Gitwe")
  tab.click("Go on")
  expect now(tab) == "07:15" and verdicts(tab) == ["Held", "Flying"]
  expect tab.texts(css(".trouble .reason")) == ["It has missed its slot."]
  expect tab.texts(css(".swap li"))
    == ["Kaduha moves from 07:00 to 07:30", "Kaduha arrives at 08:00 in place of 07:30"]
  tab.click("Set Now")
  tab.type("The time now", "07:10")
  expect tab.is_visible("Now can't be before 07:15, when a launch or a landing is recorded.")
  expect tab.is_disabled("Save")
  tab.click("Cancel")

  tab.click("Undo")
  expect now(tab) == "07:00" and verdicts(tab) == ["Ready", "Ready"] and tab.is_disabled("Undo")
}

test "once a flight has left, a card leaves it alone" {
  parcels = [to("Gitwe", routine(10)), to("Kaduha", urgent(50), packed_at: 7 * 60 + 30)]

  // B1 would be full again for Gitwe at 09:21. It goes back only if there's no slot after that.
  (slots, step) = each((16, "Gitwe moves from 07:00 to 09:30"), (10, "Gitwe goes back to waiting"))
  tab = open_day(day_with(parcels, [(0, pair(1, 1, 1)), (2, pair(2, 2, 1))], slots: slots))
  expect tab.texts(css(".swap li")) == [step]
  tab.click("Launch Gitwe")
  expect tab.texts(css(".swap li"))
    == ["Kaduha moves from 07:30 to 07:45", "Kaduha arrives at 08:15 in place of 08:00"]
  tab.click("Swap for Kaduha")
  expect launches(tab)[..4] == ["Gitwe A1 B1 arrives 07:06", "", "", "Kaduha A2 B1 arrives 08:15"]
}

test "a launched flight can't be dragged or dropped on, and isn't offered in a slot's dialog" {
  set_time_limit(120s)
  tab = open_day(day_with(kaduha_and_gitwe, [(0, pair(1, 1, 1)), (9, pair(2, 2, 1))]))
  tab.resize(1280, 1600)
  tab.click("Launch Kaduha")
  expect not tab.is_visible("Move Kaduha")
  before = launches(tab)
  tab.drag("Move Gitwe", css(".slot:first-child .berth"))
  expect tab.is_visible("The 07:00 slot has been launched, so nothing can be put there.")
  expect launches(tab) == before
  tab.click(css("button.flight"))
  expect tab.texts(css("dialog .clinic")) == ["Gitwe"]
}

test "a launched flight stays on the timeline and the map, whatever is done to its battery" {
  var day = day_with(kaduha_and_gitwe, [(0, pair(1, 1, 1))])
  day.launch(0, pair(1, 1, 1))
  edit flown = day.base.batteries[BatteryId(1)]
  if each(true, false) { flown.is_in_service = false } else { flown.opening_charge = 0 }
  tab = open_day(day)
  expect tab.texts(css(".doing")) == ["80%, flying"] and tab.count(css(".plane")) == 1
  expect tab.count(css(".stretch")) == 3 and tab.count(css(".stop.served")) == 1
}
