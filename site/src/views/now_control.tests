import test_tabs { css, open_tab }
import ../rules/examples { pair, routine, urgent }
import ./days { day_with, open_day, to }
import ./steps { launches, now, outlooks, set_now, verdicts }

with test_tabs

test "Now is the first launch until it's moved, and scrubbing the timeline doesn't move it" {
  tab = open_day(day_with([], []))
  tab.type("Time of day", "500")
  expect now(tab) == "07:00"
  is_moved = each(false, true)
  if is_moved { set_now(tab, "07:20") }
  tab.click("Base settings")
  tab.type("First launch", "06:00")
  tab.click("Save")
  tab.reload()
  expect now(tab) == if is_moved { "07:20" } else { "06:00" }
}

test "a typed time is the one that's nearest to Now, and the later on a tie" {
  tab = open_day(day_with([], []))
  for (typed, meant) in [
    ("19:01", "19:01 -1"), ("07:01", "07:01"), ("19:01", "19:01"), ("00:10", "00:10 +1"),
  ] {
    set_now(tab, typed)
    expect now(tab) == meant
  }
}

test "before Now passes ready flights, it names them and asks" {
  tab = open_tab("/")

  // Kibogora, at 07:45, is held already, and Nemba can still leave at 08:15.
  set_now(tab, "08:15")
  expect tab.is_visible(
    "Nyanza at 07:00, Gitwe at 07:15, Kibuye at 07:30 would miss their slots, and be held."
  )
  tab.press("escape")
  expect now(tab) == "07:00" and tab.is_disabled("Undo")
  tab.click("Save")
  tab.click("Go on")
  expect now(tab) == "08:15"
  expect verdicts(tab)[..5] == ["Held", "Held", "Held", "Held", "Ready"]
  expect tab.texts(css(".trouble .reason"))[0] == "It has missed its slot."

  // No warning counts on Kibogora's slot, which has gone.
  expect tab.count(css(".trouble .clash")) == 0
  tab.click("Undo")
  expect now(tab) == "07:00" and tab.texts(css(".summary dd"))[0] == "7 of 12"
}

test "no estimate counts on a past slot, and filling passes over it" {
  tab = open_day(day_with([to("Kaduha", urgent(50))], []))
  (time, arrival, slot) = each(("07:20", "08:00", 2), ("07:30", "08:00", 2), ("07:31", "08:15", 3))
  set_now(tab, time)
  expect outlooks(tab) == ["Could arrive by {arrival}"]
  expect tab.count(css(".trouble")) == 0
  tab.click("Fill empty slots")
  expect launches(tab)[slot] == "Kaduha A1 B1 arrives {arrival}"
}

test "neither a dialog nor a drag can put a parcel in a past slot" {
  set_time_limit(120s)
  tab = open_day(day_with([to("Kaduha", urgent(50))], []))
  tab.resize(1280, 1600)
  set_now(tab, "07:20")
  expect tab.count(css(".fill")) == 14 and tab.is_visible("Fill the 07:30 slot")
  if each(false, true) { tab.click("Fill empty slots") }
  before = launches(tab)
  for place, time in ["07:00", "07:15"] {
    tab.drag("Move Kaduha", css(".slot:nth-child({place + 1}) .berth"))
    expect tab.is_visible("The {time} slot is past, so nothing can be put there.")
    expect launches(tab) == before and tab.count(css("dialog")) == 0
  }
}

test "a flight that has missed its slot can be moved or taken off, but can't trade places" {
  set_time_limit(120s)
  parcels = [to("Gitwe", routine(10)), to("Nemba", routine(10))]
  var day = day_with(parcels, [(0, pair(1, 1, 1)), (1, pair(2, 2, 2))], healths: [100, 100])
  day.set_now(7 * 60 + 5)
  tab = open_day(day)
  tab.resize(1280, 1600)
  tab.drag("Move Gitwe", css(".slot:nth-child(2) .berth"))
  expect launches(tab)[..3] == ["Gitwe A1 B1 Held", "Nemba A2 B2 arrives 07:21", ""]
  tab.drag("Move Gitwe", css(".slot:nth-child(3) .berth"))
  expect launches(tab)[..3] == ["", "Nemba A2 B2 arrives 07:21", "Gitwe A1 B1 arrives 07:36"]
  tab.click("Undo")
  tab.click(css(".flight.held"))
  tab.click("Empty the slot")
  expect tab.texts(css(".waiting .clinic")) == ["Gitwe"]
}
