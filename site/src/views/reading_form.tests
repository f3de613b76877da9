import test_tabs { BrowserTab, css, open_tab, role }
import ../rules/day { Day }
import ../rules/examples { pair, routine, urgent }
import ../rules/launches { Landing }
import ./days { day_with, kaduha_and_gitwe, open_day, to }
import ./steps {
  enter_reading, figures, now, open_reading, outlooks, pick, read_b1, set_now, verdicts,
}

with test_tabs

// Kaduha landed at 08:00 with 47%, and Now is 08:45. Gitwe is to go next on the same battery.
fn kaduha_back(gitwe_slot: Int) -> Day {
  var day = day_with(kaduha_and_gitwe, [(0, pair(1, 1, 1)), (gitwe_slot, pair(2, 2, 1))])
  day.launch(0, pair(1, 1, 1))
  day.land(0, Landing { at: 8 * 60, charge: 47 })
  day.set_now(8 * 60 + 45)
  day
}

// B1's reading, its wear and when it's full, from the Batteries tab.
fn b1(tab: BrowserTab) -> Text {
  tab.click(role(:tab, "Batteries"))
  cells = tab.texts(css(".reading")) + tab.texts(css("td:nth-last-child(-n + 2)"))
  tab.click(role(:tab, "Board"))
  cells.join(" | ")
}

fn full_again(tab: BrowserTab) -> List<Text> { tab.texts(css(".recharged")) }

test "a low reading holds the next flight, leaves the last one's figures, and is one Undo" {
  set_time_limit(120s)
  tab = open_day(kaduha_back(8))
  expect full_again(tab)[0] == "full again 08:51" and verdicts(tab) == ["Landed", "Ready"]
  read_b1(tab, "50")
  expect b1(tab) == "50% at 08:45 | 1 | 09:19" and verdicts(tab) == ["Landed", "Held"]
  expect figures(tab, 0)
    == "Kaduha, back 08:00, full again 09:19, 47.0%, uses 530 Wh, Landed, arrives 07:30"
  expect tab.texts(css(".trouble .reason")) == ["B1 isn't cooled and charged until 09:19."]
  expect tab.texts(css(".swap li")) == ["Gitwe moves from 09:00 to 09:30"]

  tab.click("Undo")
  expect full_again(tab)[0] == "full again 08:51" and verdicts(tab) == ["Landed", "Ready"]
  expect b1(tab) == "2 | 09:36" and tab.is_disabled("Undo")
}

test "a reading outlasts a reload, and the latest one counts" {
  set_time_limit(120s)
  tab = open_day(kaduha_back(8))
  read_b1(tab, "77")
  expect full_again(tab) == ["full again 09:01"] and verdicts(tab) == ["Landed", "Held"]
  tab.reload()
  expect b1(tab) == "77% at 08:45 | 1 | 09:01" and verdicts(tab) == ["Landed", "Held"]
  read_b1(tab, "78")
  expect full_again(tab)[0] == "full again 09:00" and verdicts(tab) == ["Landed", "Ready"]
}

test "a battery that's read as full can leave at once, which ends its reading" {
  set_time_limit(120s)
  tab = open_day(kaduha_back(7))
  expect verdicts(tab) == ["Landed", "Held"]
  read_b1(tab, "100")
  expect verdicts(tab) == ["Landed", "Ready"]
  tab.click("Launch Gitwe")
  expect full_again(tab) == ["full again 08:45", "full again 09:21"] and b1(tab) == "2 | 09:21"

  // Now it's in the air.
  open_reading(tab)
  enter_reading(tab, "100")
  expect tab.is_visible("Gitwe at 08:45 is still in the air. Record its landing first.")
  expect tab.is_disabled("Save") and tab.count(css(".reading")) == 0
}

test "a reading is a whole 0 to 100%, and counts for a battery that hasn't flown" {
  set_time_limit(120s)
  tab = open_day(day_with([to("Gitwe", routine(10))], [(1, pair(1, 1, 1))]))
  saved = tab.stored(:local, "day")
  open_reading(tab)
  for typed in ["", "-1", "101", "35.5"] {
    enter_reading(tab, typed)
    expect tab.stored(:local, "day") == saved and tab.count(css("dialog")) == 1
  }

  enter_reading(tab, "70")
  expect b1(tab) == "70% at 07:00 | 0 | 07:20" and verdicts(tab) == ["Held"]
  read_b1(tab, "0")
  expect b1(tab) == "0% at 07:00 | 0 | 08:07"
}

test "the longest reading leaves room for its button" {
  set_time_limit(120s)
  var day = day_with([], [])
  day.set_now(24 * 60 + 8)
  tab = open_day(day)
  tab.resize(each(820, 1280), 800)
  read_b1(tab, "100")
  tab.click(role(:tab, "Batteries"))
  expect tab.texts(css(".reading")) == ["100% at 00:08 +1"]
  expect not tab.overflows_horizontally(css("td:has(.reading)"))
}

test "a figure that's typed over with a wrong one isn't saved" {
  tab = open_day(kaduha_back(8))
  open_reading(tab)
  tab.type("Charge now (%)", "10")
  enter_reading(tab, each("", "101", "10.5"))
  expect tab.is_disabled("Undo") and tab.count(css("dialog")) == 1
}

test "estimates and filling follow a reading, and the next day clears it" {
  set_time_limit(120s)
  tab = open_day(day_with([to("Kaduha", urgent(50))], []))
  set_now(tab, "07:20")
  expect outlooks(tab) == ["Could arrive by 08:00"]
  read_b1(tab, "40")
  expect outlooks(tab) == ["Could arrive by 08:30"]
  tab.click("Fill empty slots")
  expect steps.launches(tab)[4] == "Kaduha A1 B1 arrives 08:30"
  pick(tab, "Start the next day…")
  tab.click("Start")
  expect b1(tab) == "0 | 07:00" and outlooks(tab) == ["Could arrive by 07:30"]
}

test "a reading outlasts an edit of its battery, and goes by what that now holds" {
  set_time_limit(120s)
  tab = open_day(kaduha_back(8))
  read_b1(tab, "50")
  tab.click(role(:tab, "Batteries"))
  tab.click("Change B1")
  tab.type("Health (% of new)", "90")
  tab.click("Save")
  expect b1(tab) == "50% at 08:45 | 1 | 09:15"
}

// The timeline's minute and what it says of B1, and whether the map has that on the shelf.
fn shown(tab: BrowserTab) -> Text {
  time = tab.texts(css(".now"))[0]
  expect tab.has_text(css(".caption"), time)
  shelf = if tab.has_text(css(".caption"), "the range of B1") { "on the shelf" } else { "off it" }
  "{time}: {tab.texts(css(".doing, .until")).join(" ")}, {shelf}"
}

fn scrubbed(tab: BrowserTab, minutes: [Int]) -> List<Text> {
  minutes.map(minute => {
    tab.type("Time of day", "{minute}")
    shown(tab)
  })
}

test "the timeline and the map come back to Now with a reading, and after a reload" {
  set_time_limit(120s)
  tab = open_day(kaduha_back(8))
  expect shown(tab) == "08:45: 91%, charging until 08:51, off it"

  // The second reading changes nothing in the day.
  for _ in 0..2 {
    expect scrubbed(tab, [430]) == ["07:10: 91%, flying until 08:00, off it"]
    expect now(tab) == "08:45"
    read_b1(tab, "50")
    expect shown(tab) == "08:45: 50%, charging until 09:19, off it"
  }

  tab.reload()
  expect shown(tab) == "08:45: 50%, charging until 09:19, off it"
  expect scrubbed(tab, [513, 542, 558, 559]) == [
    "08:33: 73%, charging until 09:19, off it",
    "09:02: 75%, charging until 09:19, off it",
    "09:18: 98%, charging until 09:19, off it",
    "09:19: Full, on the shelf",
  ]
}

test "a reading in another tab brings the timeline to Now, and changes nothing before its time" {
  set_time_limit(120s)
  first = open_day(day_with([], []))
  set_now(first, "10:45")
  first.type("Time of day", "430")
  read_b1(open_tab("/"), "0")
  expect shown(first) == "10:45: 0%, charging until 11:52, off it"

  // The last slot is over at 11:00.
  expect scrubbed(first, [644, 712]) == ["10:44: Full, on the shelf", "11:52: Full, on the shelf"]
}

test "a battery that's read as full is on the shelf once it has cooled, until it leaves again" {
  set_time_limit(120s)
  var day = kaduha_back(7)
  day.set_now(485)
  tab = open_day(day)
  read_b1(tab, "100")
  tab.click("Launch Gitwe")
  expect scrubbed(tab, [484, 485, 495, 524, 525]) == [
    "08:04: 47%, cooling until 08:15, off it",
    "08:05: 100%, cooling until 08:15, off it",
    "08:15: Full, on the shelf",
    "08:44: Full, on the shelf",
    "08:45: 100%, flying until 08:57, off it",
  ]
}

test "a reading before the first launch takes the place of the opening charge" {
  set_time_limit(120s)
  var day = day_with([], [])
  for _, edit battery in day.base.batteries { battery.opening_charge = 10 }
  tab = open_day(day)
  set_now(tab, "06:30")
  read_b1(tab, "70")
  set_now(tab, "07:00")
  expect scrubbed(tab, [390, 409, 410, 420]) == [
    "06:30: 70%, charging until 06:50, off it",
    "06:49: 98%, charging until 06:50, off it",
    "06:50: Full, on the shelf",
    "07:00: Full, on the shelf",
  ]
}
