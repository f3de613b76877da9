import random
import test_tabs { BrowserTab, css, open_tab }
import ../rules/base { Settings }
import ./days { day_with, open_day }
import ./steps { add_parcel, outlooks, set_now, type_parcel }

with test_tabs

fn type_kirinda(tab: BrowserTab) {
  type_parcel(tab, " Kirinda ", 24, weight: "1.25")
  tab.type("Direction from the base", "SW")
}

test "a new parcel joins those that are waiting, and opens again as it was entered" {
  tab = open_tab("/")
  type_kirinda(tab)
  tab.type("Packed at, if not yet", "08:20")
  tab.click("It's urgent")
  tab.click("Save")
  expect tab.texts(css(".waiting .entry:has(.urgent) .clinic")) == ["Kirinda", "Muhororo"]
  expect tab.texts(css(".waiting .details"))[0] == "1.25 kg · 24 km SW"

  tab.click(css(".waiting .clinic", text: "Kirinda"))
  expect tab.value("Packed at, if not yet") == "08:20" and tab.is_checked("It's urgent")
  tab.type("Contents", "Gauze")
  tab.click("Save")
  expect tab.texts(css(".waiting .details"))[0] == "1.25 kg · 24 km SW · Gauze"
  expect tab.count(css(".waiting .entry")) == 4
}

test "a parcel with a blank or impossible field isn't saved" {
  set_time_limit(120s)
  tab = open_tab("/")
  mistakes = [
    ("Clinic", ""), ("Clinic", "  "),
    ("Weight (kg)", ""), ("Weight (kg)", "0"), ("Weight (kg)", "heavy"), ("Weight (kg)", "21"),
    ("Distance one way (km)", ""), ("Distance one way (km)", "-5"),
    ("Distance one way (km)", "301"),
  ]
  for (field, entry) in mistakes {
    type_kirinda(tab)
    tab.type(field, entry)
    tab.click("Save")
    expect tab.count(css(".waiting .entry")) == 3
    tab.click("Cancel")
  }
}

test "a canceled form starts blank the next time" {
  tab = open_tab("/")
  type_kirinda(tab)
  tab.click("Cancel")
  tab.click("Add a parcel")
  expect tab.value("Clinic") == "" and tab.value("Weight (kg)") == ""
}

test "a parcel that can't be flown says why, and can be removed" {
  set_time_limit(120s)
  tab = open_tab("/")
  type_kirinda(tab)
  (field, entry, reason) = each(
    ("Weight (kg)", "4.1", "No aircraft can take it"),
    ("Distance one way (km)", "120", "Beyond every battery's range"),
    ("Packed at, if not yet", "10:46", "No empty slot will work"),
  )
  tab.type(field, entry)
  tab.click("Save")
  tab.click(css(".outlook", text: reason))
  tab.click("Remove")
  expect tab.texts(css(".waiting .clinic")) == ["Muhororo", "Gisenyi", "Kaduha"]
}

test "a parcel that's to be packed after midnight doesn't leave before then" {
  set_time_limit(120s)
  settings = Settings { first_launch: 12 * 60 }
  var day = day_with([], [], healths: [100, 100], slots: 60, settings: settings)
  day.set_now(23 * 60 + 30)
  tab = open_day(day)
  add_parcel(tab, "Kaduha", 50, packed_at: "00:30")
  expect outlooks(tab) == ["Could arrive by 01:00 +1"]
  tab.click("Fill empty slots")
  expect tab.texts(css(".slot:has(.flight) .launch")) == ["00:30 +1"]
}

test "a packing time that's entered on the evening before keeps its meaning" {
  set_time_limit(120s)
  tab = open_day(day_with([], [], healths: [100, 100]))
  set_now(tab, "20:00")
  add_parcel(tab, "Kaduha", 50, packed_at: "21:00")
  add_parcel(tab, "Nemba", 50, packed_at: "09:30")
  expect outlooks(tab) == ["Could arrive by 07:30", "Could arrive by 10:00"]
  set_now(tab, "07:00")
  tab.click(css(".waiting .clinic", text: "Kaduha"))
  expect tab.value("Packed at, if not yet") == "21:00"
  expect tab.is_visible("It counts as packed from 21:00 -1, and Now is 07:00.")
  tab.type("Contents", "Gauze")
  tab.click("Save")
  tab.reload()
  expect outlooks(tab) == ["Could arrive by 07:30", "Could arrive by 10:00"]
}

test "a packing time can be up to three hours before Now, and is otherwise still to come" {
  set_time_limit(120s)
  (slot_minutes, slots, hour, packed_at, outlook) = each(
    (30, 48, 23, "01:00", "Could arrive by 01:06 +1"),
    (15, 16, 10, "07:00", "Could arrive by 10:06"),
    (15, 16, 10, "06:59", "No empty slot will work"),
    (15, 60, 7, "20:00", "Could arrive by 20:06"),
  )
  var day = day_with([], [], healths: [100, 100], slots: slots, settings: Settings { slot_minutes })
  day.set_now(hour * 60)
  tab = open_day(day)
  add_parcel(tab, "Gitwe", 10, packed_at: packed_at)
  expect outlooks(tab) == [outlook]
}

test "on any shift, a parcel's first slot is the first after it's packed, wherever Now then goes" {
  set_time_limit(180s)
  var dice = random.new(u32(each(0..12)))
  first_launch = dice.below(24) * 60
  now = first_launch - 600 + dice.below(1500)
  packed = now - 180 + dice.below(24 * 60)
  settings = Settings { first_launch, slot_minutes: 120 }
  var day = day_with([], [], healths: [100, 100], slots: 22, settings: settings)
  day.set_now(now)
  tab = open_day(day)
  add_parcel(tab, "Gitwe", 10, packed_at: clock.text(clock.time_of_day(packed)))
  for minute in [now, now - 600 + dice.below(1200)] {
    set_now(tab, clock.text(clock.time_of_day(minute)))
    tab.click(css(".waiting .clinic"))
    tab.click("Save")
    tab.reload()
    var leaves = first_launch
    while leaves < max(minute, packed) { leaves += 120 }

    expect outlooks(tab) == ["Could arrive by {clock.text(leaves + 6)}"]
  }
}

test "a night shift that was saved earlier still has its parcel packed after midnight" {
  tab = open_tab("/")
  tab.store(
    :local,
    "day",
    `{"base":{"settings":{"first_launch":1260},"parcels":[[1,{"clinic":"Gitwe","weight":1000,"distance":10,"bearing":"n","packed_at":15}]],"aircraft":[[1,{"name":"A1","max_load":2000,"airspeed":100,"cruise_power":480,"max_wind":45}]],"batteries":[[1,{"name":"B1","rated":1000,"health":100}]]},"plan":{"slots":[null,null,null,null,null,null,null,null,null,null,null,null,null,null]}}`,
  )
  expect outlooks(tab) == ["Could arrive by 00:21 +1"]
  tab.click(css(".waiting .clinic"))
  tab.click("Save")
  tab.reload()
  expect outlooks(tab) == ["Could arrive by 00:21 +1"]
}
