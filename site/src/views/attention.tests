import test_tabs { BrowserTab, css, open_tab, role }
import ../rules/aircraft { AircraftId }
import ../rules/battery { BatteryId, Health }
import ../rules/examples { pair, routine, urgent }
import ./days { day_with, fast_and_slow_day, open_day, to }
import ./steps { add_parcel, launches, outlooks }
import ./tables { open_screen }

with test_tabs

test "each held flight says why, and names the short trip that took its battery" {
  tab = open_tab("/")
  expect tab.texts(css(".trouble h3")) == ["Kibogora at 07:45 is held", "Kibilizi at 09:30 is held"]
  expect tab.texts(css(".trouble .reason")) == [
    "B2 would return with 9.7%, and has to stay above 20%.",
    "The trip takes 702 Wh, and B6 holds only 575 Wh. B6 isn't cooled and charged until 10:00.",
  ]
  expect tab.texts(css(".trouble .clash")) == [
    "Gitwe (21 km) takes B1, the only battery fit for Kibogora (78 km) at 07:45. "
      + "It isn't full again until 08:13.",
  ]
}

test "three cards show at first, urgent ones and then the first to leave, and the rest on request" {
  parcels = ["Kaduha", "Gitwe", "Nemba", "Ruli"].map(clinic => to(clinic, routine(90)))
  flights = List.filled_by(5, slot => (slot, pair(slot + 1, 1, 1)))
  tab = open_day(day_with(parcels + [to("Shyira", urgent(90))], flights))
  first_three: List<Text> = [
    "Shyira at 08:00 is held",
    "Kaduha at 07:00 is held",
    "Gitwe at 07:15 is held",
  ]
  expect tab.texts(css(".trouble h3")) == first_three
  tab.click("Show 2 more")
  expect tab.texts(css(".trouble h3"))
    == first_three + ["Nemba at 07:30 is held", "Ruli at 07:45 is held"]
  tab.click("Show fewer")
  expect tab.texts(css(".trouble h3")) == first_three
}

test "a swap does what it says" {
  tab = open_tab("/")
  expect tab.texts(css(".swap li, .no-swap")) == [
    "Gitwe takes B6 in place of B1",
    "Kibogora takes B1 in place of B2",
    "No swap is offered yet. Routine parcels wait for the urgent one for Kibogora, since they might delay it.",
  ]
  tab.click("Swap for Kibogora")
  expect tab.texts(css(".swap li, .no-swap")) == ["Kibilizi takes B2 in place of B6"]
  tab.click("Swap for Kibilizi")
  expect tab.texts(css(".slot .battery")).join(" ") == "B5 B6 B3 B1 B4 B6 B5 B2 B3"
  expect tab.texts(css(".summary dd"))[..3] == ["9 of 12", "2 of 3", "0"]
  expect tab.is_visible("No flight is held, and no long trip has lost its battery.")
}

test "a double click makes one swap" {
  tab = open_tab("/")
  tab.double_click("Swap for Kibogora")
  expect tab.texts(css(".trouble h3")) == ["Kibilizi at 09:30 is held"]
}

test "a parcel that's packed late is offered a later slot, and told its new arrival if it's urgent" {
  set_time_limit(120s)
  tab = open_screen("Parcels")
  tab.click("Change Shyira")
  tab.type("Packed at, if not yet", "10:20")
  is_urgent = each(false, true)
  if is_urgent { tab.click("It's urgent") }
  tab.click("Save")
  tab.click(role(:tab, "Board"))
  if not is_urgent { tab.click("Swap for Kibogora") }
  expect tab.is_visible("The parcel isn't packed until 10:20.")
  expect tab.is_visible("Shyira moves from 10:00 to 10:30")
  expect tab.is_visible("Shyira arrives at 11:02 in place of 10:32") == is_urgent
}

test "a routine flight goes back to waiting, so that an urgent one can have the only fit battery" {
  parcels = [
    to("Gitwe", routine(10)),
    to("Nemba", routine(10)),
    to("Kaduha", urgent(50), packed_at: 7 * 60 + 30),
  ]

  flights = [(0, pair(1, 1, 1)), (1, pair(2, 2, 2)), (2, pair(3, 3, 1))]
  var day = day_with(parcels, flights, healths: [100, 100], aircraft: 3, slots: 4)
  day.base.batteries[BatteryId(2)].rated = 300
  tab = open_day(day)
  expect tab.texts(css(".swap li")) == ["Gitwe goes back to waiting"]
  tab.click("Swap for Kaduha")
  expect launches(tab) == ["", "Nemba A2 B2 arrives 07:21", "Kaduha A3 B1 arrives 08:00", ""]
  expect tab.texts(css(".waiting .clinic")) == ["Gitwe"]
  tab.click("Undo")
  expect launches(tab)
    == ["Gitwe A1 B1 arrives 07:06", "Nemba A2 B2 arrives 07:21", "Kaduha A3 B1 Held", ""]
  expect tab.is_disabled("Undo")
}

test "a later routine flight goes back to waiting if the urgent one would hold it" {
  parcels = [to("Kaduha", urgent(50)), to("Gitwe", routine(10))]
  flights = [(0, pair(1, 1, 1)), (2, pair(2, 2, 2))]
  var day = day_with(parcels, flights, healths: [100, 100], slots: 4)
  day.base.batteries[BatteryId(1)].is_in_service = false
  tab = open_day(day)
  expect tab.texts(css(".swap li"))
    == ["Gitwe goes back to waiting", "Kaduha takes B2 in place of B1"]
  tab.click("Swap for Kaduha")
  expect launches(tab) == ["Kaduha A1 B2 arrives 07:30", "", "", ""]
}

test "an urgent parcel that's packed late is offered the next slot, and its card gives both times" {
  parcels = [to("Kaduha", urgent(50), packed_at: 7 * 60 + 20)]
  tab = open_day(day_with(parcels, [(0, pair(1, 1, 1))], aircraft: 1, slots: 4))
  expect tab.texts(css(".swap li"))
    == ["Kaduha moves from 07:00 to 07:30", "Kaduha arrives at 08:00 in place of 07:30"]
  tab.click("Swap for Kaduha")
  expect launches(tab) == ["", "", "Kaduha A1 B1 arrives 08:00", ""]
}

test "an urgent parcel that has to be late takes a routine flight's slot, and not a later empty one" {
  parcels = [
    to("Kaduha", urgent(50), packed_at: 7 * 60 + 20),
    to("Gitwe", routine(10)),
    to("Nemba", routine(10)),
  ]

  flights = [(0, pair(1, 1, 1)), (1, pair(2, 2, 2)), (2, pair(3, 3, 3))]
  tab = open_day(day_with(parcels, flights, healths: [100, 100, 100], aircraft: 3, slots: 4))
  expect tab.texts(css(".swap li")) == [
    "Nemba goes back to waiting",
    "Kaduha moves from 07:00 to 07:30",
    "Kaduha arrives at 08:00 in place of 07:30",
  ]
  tab.click("Swap for Kaduha")
  expect launches(tab) == ["", "Gitwe A2 B2 arrives 07:21", "Kaduha A1 B1 arrives 08:00", ""]
}

test "an urgent parcel is offered a slower aircraft when another urgent one has the fast one" {
  parcels = [to("Kaduha", urgent(70)), to("Gisenyi", urgent(70), packed_at: 7 * 60 + 15)]
  tab = open_day(fast_and_slow_day(parcels, [(0, pair(1, 1, 1)), (1, pair(2, 1, 2))]))
  expect tab.texts(css(".swap li"))
    == ["Gisenyi flies on A2", "Gisenyi arrives at 08:15 in place of 07:50"]
  tab.click("Swap for Gisenyi")
  expect launches(tab) == ["Kaduha A1 B1 arrives 07:35", "Gisenyi A2 B2 arrives 08:15", "", ""]
}

test "two urgent parcels are each offered the one spare battery, and told what it costs the other" {
  parcels = [to("Kaduha", urgent(50)), to("Gisenyi", urgent(50))]
  flights = [(0, pair(1, 1, 1)), (1, pair(2, 2, 1))]
  var day = day_with(parcels, flights, healths: [100, 100], slots: 4)
  day.base.batteries[BatteryId(1)].is_in_service = false
  tab = open_day(day)
  expect tab.texts(css(".swap li, .trouble .clash")) == [
    "Kaduha takes B2 in place of B1",
    "The urgent parcel for Gisenyi then couldn't go at all.",
    "Gisenyi takes B2 in place of B1",
    "The urgent parcel for Kaduha then couldn't go at all.",
  ]
  tab.click("Swap for Kaduha")
  expect launches(tab) == ["Kaduha A1 B2 arrives 07:30", "Gisenyi A2 B1 Held", "", ""]
  expect tab.count(css(".no-swap")) == 1 and tab.count(css(".swap")) == 0
}

fn with_late_emergency() -> BrowserTab {
  var day = day_with([to("Nemba", routine(50))], [(2, pair(1, 1, 1))])
  day.set_now(7 * 60 + 20)
  tab = open_day(day)
  add_parcel(tab, "Kaduha", 50, is_urgent: true)
  tab
}

test "a waiting urgent parcel is offered a routine flight's slot and battery" {
  set_time_limit(120s)
  tab = with_late_emergency()
  expect outlooks(tab) == ["Could arrive by 10:00"]
  expect tab.texts(css(".trouble :is(h3, .reason, li)")) == [
    "Kaduha is waiting for a slot",
    "No empty slot would get it there before 10:00.",
    "Nemba goes back to waiting",
    "Kaduha takes the 07:30 slot, with A1 and B1",
    "Kaduha arrives at 08:00 in place of 10:00",
  ]
  tab.click("Swap for Kaduha")
  expect launches(tab)[..3] == ["", "", "Kaduha A1 B1 arrives 08:00"]
  expect tab.texts(css(".waiting .clinic")) == ["Nemba"] and tab.count(css(".trouble")) == 0
  tab.click("Undo")
  expect launches(tab)[2] == "Nemba A1 B1 arrives 08:00"
}

test "a waiting urgent parcel has no card once the routine flight that it could replace has left" {
  set_time_limit(120s)
  tab = with_late_emergency()
  tab.click("Launch Nemba")
  expect tab.count(css(".trouble")) == 0
  tab.click("Fill empty slots")
  expect launches(tab)[10].starts_with("Kaduha") and launches(tab)[10].ends_with("B1 arrives 10:00")
}

test "a waiting urgent parcel that no empty slot would take has one card, with its warning if it has one" {
  distance = each(10, 50)
  parcels = [to("Nemba", routine(distance)), to("Kaduha", urgent(50))]
  tab = open_day(day_with(parcels, [(0, pair(1, 1, 1))], slots: 2))
  expect tab.texts(css(".trouble .reason"))
    == if distance == 50 { ["No empty slot will work."] } else { [] }
  expect tab.count(css(".trouble .clash")) == if distance == 50 { 0 } else { 1 }
  expect tab.texts(css(".swap li")) == [
    "Nemba goes back to waiting",
    "Kaduha takes the 07:00 slot, with A1 and B1",
    "Kaduha arrives at 07:30",
  ]
}

fn take_top_card(tab: BrowserTab) { tab.click(css(".trouble:first-of-type .swap button")) }

test "filling adds no routine parcel that would cost an urgent one what its cards lead to" {
  parcels = [
    to("Nemba", urgent(40)),
    to("Ruli", routine(10)),
    to("Kaduha", urgent(70)),
    to("Gitwe", routine(30)),
  ]

  flights = [(2, pair(1, 1, 4)), (5, pair(2, 2, 3))]
  tab = open_day(day_with(parcels, flights, healths: [60, 50, 40, 100], slots: 6))
  if each(false, true) { tab.click("Fill empty slots") }
  expect tab.texts(css(".trouble h3")) == ["Kaduha is waiting for a battery"]
  for _ in 0..2 { take_top_card(tab) }
  expect launches(tab)[1] == "Kaduha A2 B4 arrives 07:57"
}

test "a routine parcel is offered no swap that would delay an urgent one's last resort" {
  parcels = [to("Nemba", urgent(20)), to("Gitwe", routine(50)), to("Kaduha", urgent(70))]
  flights = [(0, pair(1, 2, 2)), (1, pair(2, 2, 2))]
  var day = day_with(parcels, flights, healths: [50, 80, 30, 90], slots: 4)
  day.base.aircraft[AircraftId(1)].airspeed = 120
  tab = open_day(day)
  if each(false, true) and tab.is_visible("Swap for Gitwe") { tab.click("Swap for Gitwe") }
  expect tab.texts(css(".swap li")).any(step => step.starts_with("Kaduha arrives at 07:50"))
}

test "a routine parcel is offered no swap that would delay what the top cards lead to" {
  parcels = [to("Gitwe", routine(60)), to("Nemba", urgent(30)), to("Kaduha", urgent(60))]
  flights = [(2, pair(1, 1, 3)), (3, pair(2, 2, 3))]
  var day = day_with(parcels, flights, healths: [80, 40, 30], slots: 10)
  day.base.aircraft[AircraftId(1)].airspeed = 120
  tab = open_day(day)
  if each(false, true) and tab.is_visible("Swap for Gitwe") { tab.click("Swap for Gitwe") }
  for _ in 0..2 { take_top_card(tab) }
  expect outlooks(tab) == ["Could arrive by 07:36"]
}
