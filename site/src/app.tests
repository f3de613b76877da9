import test_tabs { css, open_tab, role }
import ./rules/base { Base }
import ./rules/battery
import ./rules/day { Day }
import ./rules/examples { base_with, pair, routine, urgent }
import ./rules/launches
import ./rules/plan { Pairing, Plan, max_slots }
import ./rules/sample
import ./views/days { open_day }
import ./views/steps { figures, land, now }

with test_tabs

test "two swaps and one more click make the whole sample morning ready" {
  tab = open_tab("/")
  for button in ["Swap for Kibogora", "Swap for Kibilizi", "Fill empty slots"] { tab.click(button) }
  expect tab.texts(css(".summary dd")) == ["12 of 12", "3 of 3", "0", "12:10"]
}

test "the morning in README.md runs as it's shown" {
  set_time_limit(120s)
  tab = open_tab("/")
  expect tab.texts(css(".summary dd"))[0] == "7 of 12"
  expect tab.is_visible("B2 would return with 9.7%, and has to stay above 20%.")
  expect tab.texts(css(".swap li"))
    == ["Gitwe takes B6 in place of B1", "Kibogora takes B1 in place of B2"]
  tab.click("Swap for Kibogora")
  expect tab.texts(css(".swap li")) == ["Kibilizi takes B2 in place of B6"]
  tab.click("Swap for Kibilizi")
  tab.click("Fill empty slots")
  expect tab.is_visible("Found a slot for 3 of 3 parcels.")
  expect tab.texts(css(".summary dd"))[0] == "12 of 12"

  tab.click("Launch Nyanza")
  expect figures(tab, 0)
    == "Nyanza, back 07:38, full again 08:17, 52.9%, uses 350 Wh, Flying, arrives 07:19"
  for clinic in ["Gitwe", "Kibuye"] { tab.click("Launch {clinic}") }
  expect now(tab) == "07:30"
  land(tab, "Nyanza", "07:40", "50")
  expect now(tab) == "07:40" and tab.count(css(".trouble")) == 0
  expect figures(tab, 0)
    == "Nyanza, back 07:40, full again 08:20, 50.0%, uses 372 Wh, Landed, arrives 07:19"
}

test "every screen fits a phone" {
  set_time_limit(120s)
  tab = open_tab("/")
  tab.resize(360, 740)
  for title in ["Parcels", "Batteries", "Aircraft", "Board"] {
    tab.click(role(:tab, title))
    expect not tab.overflows_horizontally(css("html"))
  }

  tab.click("Fill the 08:00 slot")
  expect not tab.overflows_horizontally(css("dialog"))
}

test "a base with nothing in it says so on every screen" {
  tab = open_day(Day { base: Base {}, plan: Plan(1) })
  expect tab.is_visible("At 07:15, no full battery is on the shelf.")
  for title in ["Parcels", "Batteries", "Aircraft"] {
    tab.click(role(:tab, title))
    expect tab.is_visible("There are no {title.lower_ascii()} yet.")
  }
}

// The slots take the parcels in order, and the 15 aircraft and the batteries in turn.
fn in_rotation(slot: Int, batteries: Int = 30) -> Pairing {
  pair(1 + slot, 1 + slot % 15, 1 + slot % batteries)
}

// Every fifth slot is empty, and many of the flights have a battery that's too weak.
fn busiest_day() -> Day {
  parcels = List.filled_by(70, i => if i % 6 == 0 {
    urgent(10 + i * 37 % 65)
  } else {
    routine(10 + i * 37 % 65)
  })

  var day = Day {
    base: base_with(parcels, List.filled_by(30, i => 100 - i * 2), aircraft: 15),
    plan: Plan(max_slots),
  }

  day.base.settings.slot_minutes = 5
  for slot in 0..max_slots {
    if slot % 5 != 4 { day.plan = day.plan.filling(slot, in_rotation(slot)) }
  }

  day
}

test "the largest board can be worked on" {
  set_time_limit(300s)
  tab = open_day(busiest_day())
  expect tab.count(css(".flight")) == 48
  tab.type("Wind speed", "10")
  held = tab.count(css(".flight.held"))
  tab.click("Fill empty slots")
  expect tab.count(css(".flight")) > 48 and tab.count(css(".flight.held")) == held

  // In a gale, every parcel searches every slot in vain.
  tab.type("Wind speed", "55")
  tab.click("More")
  tab.click("Empty every slot")
  expect tab.count(css(".outlook.stuck")) == 70
}

test "with 30 batteries, the first screen shows Now, the first slot and the first warning" {
  set_time_limit(120s)
  var day = sample.morning()
  for number in 7..=30 {
    day.save_battery(none, battery.Battery { name: "B{number}", rated: 400, health: 90 })
  }

  if each(false, true) {
    day.launch(0, day.plan.slots[0] else panic("Nyanza is there"))
  }

  tab = open_day(day)
  tab.resize(1280, 800)
  for part in [".present", ".slot:first-child", ".trouble:first-of-type"] {
    box = tab.bounding_box(css(part))
    expect box.y >= 0.0 and box.y + box.height <= 800.0
  }

  // The last battery is still there to scroll to.
  tab.scroll_by(css(".lanes"), 0.0, 2000.0)
  last = tab.bounding_box(css(".lane:nth-of-type(30)"))
  expect last.y + last.height <= tab.bounding_box(css(".scrubber")).y
}

// The last two flights are urgent, and only the last battery is fit for either. It could take one
// of them from any slot on any aircraft, and each of those ways grounds the other.
fn contested_day() -> Day {
  parcels =
    List.filled_by(max_slots, i => if i < 58 { routine(5 + i * 37 % 40) } else { urgent(75) })
  healths: List<battery.Health> = List.filled_by(30, i => if i < 29 { 70 - i } else { 100 })
  var day = Day { base: base_with(parcels, healths, aircraft: 15), plan: Plan(max_slots) }
  day.base.settings.slot_minutes = 1
  for slot in 0..max_slots {
    day.plan = day.plan.filling(slot, in_rotation(slot, batteries: 29))
  }

  day
}

test "on the largest board, two urgent parcels can compete for one battery" {
  set_time_limit(300s)
  tab = open_day(contested_day())
  expect tab.texts(css(".swap ~ .clash"))
    == List.filled(2, "The urgent parcel for Km 75 then couldn't go at all.")
}

// Routine flights have the first slots, and the rest of the 70 parcels are urgent and waiting.
fn flooded_day(slot_minutes: Int, flights: Int) -> Day {
  parcels = List.filled_by(70, i => if i < flights {
    routine(5 + i * 37 % 30)
  } else {
    urgent(20 + i % 30)
  })

  var day = Day {
    base: base_with(parcels, List.filled_by(30, i => 100 - i), aircraft: 15),
    plan: Plan(max_slots),
  }

  day.base.settings.slot_minutes = slot_minutes
  for slot in 0..flights { day.plan = day.plan.filling(slot, in_rotation(slot)) }

  day
}

test "on the largest board, every late emergency gets a card while the day is being run" {
  set_time_limit(300s)
  var day = flooded_day(5, each(30, 60))
  for slot in 0..10 { day.launch(slot, in_rotation(slot)) }
  tab = open_day(day)
  expect tab.count(css(".trouble .land")) == day.base.launches.count(it => it.due_at < 465)
  tab.click(css(".slot:nth-child(11) .actions button"))
  expect tab.texts(css(".summary dd"))[4] == "11" and tab.count(css(".swap")) == 3
  expect tab.is_visible("Show {tab.count(css(".waiting .urgent")) - 3} more")
}

test "on the largest board, every battery can have been read many times" {
  set_time_limit(300s)
  var day = flooded_day(5, 60)
  for slot in 0..10 {
    day.launch(slot, in_rotation(slot))
    day.land(slot, launches.Landing { at: 421 + slot * 5, charge: 90 })
  }

  for minute in 466..476 {
    day.set_now(minute)
    for index in 0..30 {
      day.record_reading(battery.BatteryId(index + 1), 100 - index)
    }
  }

  tab = open_day(day)
  tab.click(role(:tab, "Batteries"))
  tab.click("Enter the charge of B10")
  tab.type("Charge now (%)", "0")
  tab.click("Save")
  tab.click(role(:tab, "Board"))

  // It has cooled at 08:01, and 909 Wh take 61 minutes.
  expect tab.texts(css(".recharged"))[9] == "full again 09:02"
}

test "clicking and typing at random breaks nothing" {
  set_time_limit(180s)
  open_tab("/").run_random_steps(80)
}

test "on the largest board, filling leaves spares for many urgent flights that count on overdue ones" {
  set_time_limit(300s)
  var day = flooded_day(5, 45)
  for id, edit parcel in day.base.parcels { parcel.is_urgent = 30 < Int(id) <= 40 }
  day.plan = day.plan.without(it => 10 < Int(it.parcel) <= 30)
  for slot in 0..10 { day.launch(slot, in_rotation(slot)) }
  day.set_now(510)
  tab = open_day(day)
  expect tab.count(css(".trouble .land")) == 10
  tab.click("Fill empty slots")
  expect tab.count(css(".flight")) > 25 and tab.texts(css(".summary dd"))[1] == "10 of 10"
}
