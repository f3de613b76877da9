import test_tabs { BrowserTab, css, open_tab, role }
import ../rules/examples { pair, routine }
import ./days { day_with, kaduha_and_gitwe, open_day }
import ./steps { enter_landing, figures, land, launches, now, pick, set_now, verdicts }
import ./tables { row }

with test_tabs

// Kaduha has just been launched, and Gitwe is ready at 09:00 on the same battery.
fn kaduha_away() -> BrowserTab {
  tab = open_day(day_with(kaduha_and_gitwe, [(0, pair(1, 1, 1)), (8, pair(2, 2, 1))]))
  tab.click("Launch Kaduha")
  tab
}

test "a flight that hasn't landed keeps its battery, and is overdue after its estimate" {
  set_time_limit(120s)
  tab = kaduha_away()
  tab.click("Launch Gitwe")
  expect tab.is_visible(
    "Kaduha at 07:00 hasn't landed, and has A1 and B1. Record its landing first."
  )
  pick(tab, "Start the next day…")
  expect tab.is_visible("Kaduha at 07:00 is still in the air. Record its landing first.")
  expect now(tab) == "07:00" and verdicts(tab) == ["Flying", "Ready"]

  set_now(tab, "08:00")
  expect tab.count(css(".trouble, .flag")) == 0
  set_now(tab, "08:09")
  expect tab.texts(css(".trouble h3")) == ["Kaduha at 07:00 is overdue"]
    and tab.count(css(".calm")) == 0
  expect figures(tab, 0)
    == "Kaduha, back 08:09, full again 09:00, 47.0%, uses 530 Wh, Flying, arrives 07:30, Overdue"
  expect verdicts(tab) == ["Flying", "Ready"]
  set_now(tab, "08:10")
  expect tab.texts(css(".recharged")) == ["full again 09:01"]
    and verdicts(tab) == ["Flying", "Held"]

  tab.click("Record the landing of Kaduha")
  enter_landing(tab, "08:05", "47")
  expect tab.count(css(".trouble")) == 0 and verdicts(tab) == ["Landed", "Ready"]
}

test "a landing has to be after the launch, with a whole 0 to 100%" {
  set_time_limit(120s)
  tab = kaduha_away()
  tab.click("Land Kaduha")
  for (time, charge) in [
    ("08:10", "101"), ("08:10", "-1"), ("08:10", "35.5"), ("08:10", ""), ("", "35"),
    ("07:00", "35"), ("06:50", "35"),
  ] {
    enter_landing(tab, time, charge)
    expect verdicts(tab) == ["Flying", "Ready"] and now(tab) == "07:00"
  }

  expect tab.is_visible("The landing has to be after the launch, at 07:00.")
}

test "a landing's figures count, and it can be taken back until its battery has left again" {
  set_time_limit(120s)
  tab = kaduha_away()
  land(tab, "Kaduha", "08:10", "35")
  expect figures(tab, 0)
    == "Kaduha, back 08:10, full again 09:09, 35.0%, uses 650 Wh, Landed, arrives 07:30"
  expect now(tab) == "08:10" and verdicts(tab) == ["Landed", "Held"]

  tab.reload()
  tab.click("Take back the landing of Kaduha")
  land(tab, "Kaduha", "07:55", "55")
  expect now(tab) == "08:10" and tab.texts(css(".recharged"))[0] == "full again 08:40"
  tab.click("Launch Gitwe")
  tab.click("Take back the landing of Kaduha")
  expect tab.is_visible(
    "This landing can't be taken back, since Gitwe at 09:00 has left with its aircraft or battery."
  )
  expect now(tab) == "09:00" and verdicts(tab) == ["Landed", "Flying"]
}

test "a landing after midnight is flagged at the reserve, and the next day removes just it" {
  set_time_limit(120s)
  flights = [(0, pair(1, 1, 1)), (6, pair(2, 2, 2))]
  var day = day_with(kaduha_and_gitwe, flights, healths: [100, 100])
  day.base.settings.first_launch = 23 * 60 + 30
  tab = open_day(day)
  tab.click("Launch Kaduha")
  land(tab, "Kaduha", "00:35", "20")
  expect figures(tab, 0)
    == "Kaduha, back 00:35 +1, full again 01:44 +1, 20.0%, uses 800 Wh, Landed, arrives 00:00 +1, At reserve"
  expect now(tab) == "00:35 +1" and verdicts(tab) == ["Landed", "Ready"]
  pick(tab, "Start the next day…")
  tab.click("Start")
  expect tab.texts(css(".clinic")) == ["Gitwe"] and tab.texts(css(".waiting .clinic")) == ["Gitwe"]
  expect now(tab) == "23:30"
}

test "a landing asks before it passes a ready flight" {
  tab = kaduha_away()
  land(tab, "Kaduha", "09:01", "19")
  expect tab.is_visible("Gitwe at 09:00 would miss its slot, and be held.")
  tab.press("escape")
  expect now(tab) == "07:00" and verdicts(tab) == ["Flying", "Ready"]
  tab.click("Save")
  tab.click("Go on")
  expect now(tab) == "09:01" and tab.texts(css(".flag")) == ["Below reserve"]
}

test "Now stays put when a launch is taken back, and Undo works on every step" {
  set_time_limit(120s)
  tab = kaduha_away()
  land(tab, "Kaduha", "07:58", "50")
  tab.click("Take back the landing of Kaduha")
  tab.click("Take back the launch of Kaduha")
  expect now(tab) == "07:58" and launches(tab)[0] == "Kaduha A1 B1 Held"
  for (verdict, time) in [
    ("Flying", "07:58"), ("Landed", "07:58"), ("Flying", "07:00"), ("Ready", "07:00"),
  ] {
    tab.press("ctrl+z")
    expect verdicts(tab)[0] == verdict and now(tab) == time
  }
}

test "a double click takes back a landing, and not the launch too" {
  tab = kaduha_away()
  land(tab, "Kaduha", "07:58", "50")
  tab.double_click("Take back the landing of Kaduha")
  expect verdicts(tab)[0] == "Flying"
}

test "the timeline, the map and the tables follow a landing's real figures" {
  set_time_limit(120s)
  tab = kaduha_away()

  // It's back after 20 minutes, so it can't have reached Kaduha, which is 30 minutes away.
  land(tab, "Kaduha", "07:20", "70")
  expect figures(tab, 0) == "Kaduha, back 07:20, full again 07:55, 70.0%, uses 300 Wh, Landed"
  seen = [420, 430, 440, 465, 475].map(minute => {
    tab.type("Time of day", "{minute}")
    "{tab.texts(css(".capacity, .doing")).join(" ")} {tab.count(css(".plane"))}"
  })

  expect seen == [
    "1000 Wh 100%, flying 1", "999 Wh 85%, flying 1", "999 Wh 70%, cooling 0",
    "999 Wh 85%, charging 0", "999 Wh Full 0",
  ]
  expect tab.has_text(css(".caption"), "the range of B1")

  // It's halfway home from a third of the way there, and 50 km is 98.3 from the middle.
  tab.type("Time of day", "435")
  expect (tab.attribute(css(".plane"), "transform") else "").contains(" -16.38")
  expect tab.has_text(css(".caption"), "no full battery")
  tab.click(role(:tab, "Parcels"))
  expect row(tab, "Kaduha").ends_with("| Landed at 07:20 | –")
}
