import test_tabs { css, open_tab }
import ../rules/day { Day }
import ../rules/forecast { forecast }
import ../rules/launches { Landing }
import ./days { day_with, open_day }
import ./steps { add_parcel, now, outlooks, pick, set_now }

with test_tabs

// Each ready flight leaves, and lands when it's due with about the charge that was estimated.
fn flown(take day: Day) -> Day {
  ready = forecast(day.base, day.plan).filter(it => it.is_ready())
  for minute in 0..2 * 24 * 60 {
    for flight in ready {
      if flight.lands_at == minute {
        day.land(flight.slot, Landing { at: minute, charge: flight.return_charge() / 10 })
      }

      if flight.launches_at == minute { day.launch(flight.slot, flight.pairing) }
    }
  }

  day
}

test "the next day keeps the parcels that didn't fly, and starts with full batteries" {
  tab = open_day(flown(sample.morning()))
  pick(tab, "Start the next day…")
  tab.click("Start")
  expect tab.texts(css(".waiting .clinic"))
    == ["Kibogora", "Muhororo", "Gisenyi", "Kibilizi", "Kaduha"]
  expect outlooks(tab)[1] == "Could arrive by 07:11"
  expect tab.count(css(".flight")) == 0 and tab.texts(css(".doing")) == ["Full"; 6]
  expect now(tab) == "07:00"
}

test "the next day keeps a packing time that's after its first launch, and clears any other" {
  set_time_limit(120s)
  tab = open_day(day_with([], [], healths: [100, 100]))
  for time in ["12:00", "20:00"] { set_now(tab, time) }
  add_parcel(tab, "Kaduha", 50, packed_at: "09:30")
  add_parcel(tab, "Gitwe", 10, packed_at: "21:00")
  expect outlooks(tab) == ["No empty slot will work"; 2]

  pick(tab, "Start the next day…")
  tab.click("Start")
  expect outlooks(tab) == ["Could arrive by 10:00", "Could arrive by 07:06"]
  for (clinic, packed_at) in [("Kaduha", "09:30"), ("Gitwe", "")] {
    tab.click(css(".waiting .clinic", text: clinic))
    expect tab.value("Packed at, if not yet") == packed_at
    tab.click("Cancel")
  }
}

test "the sample replaces the day only if that's confirmed" {
  tab = open_tab("/")
  pick(tab, "Empty every slot")
  pick(tab, "Load the sample morning…")
  tab.click("Cancel")
  expect tab.texts(css(".summary dd")) == ["0 of 12", "0 of 3", "0", "None"]
  pick(tab, "Load the sample morning…")
  tab.click("Replace")
  expect tab.texts(css(".summary dd"))[0] == "7 of 12"
}

test "a battery that's still charging when the next day starts is named, and taken out of service" {
  var day = sample.morning()
  day.base.settings.slot_minutes = 112
  tab = open_day(flown(day))

  // Shyira leaves at 05:24. Its aircraft is free at 06:43, and B3 is full at 07:29.
  pick(tab, "Start the next day…")
  expect tab.has_text(css("dialog"), "charge. B3 won't be ready by the first launch")
  tab.click("Start")
  expect tab.texts(css(".withdrawn strong")) == ["B3"]
}

test "neither the next day nor the sample can replace a flight that's in the air" {
  var day = sample.morning()
  day.launch(0, day.plan.slots[0] else panic("Nyanza is there"))
  tab = open_day(day)
  pick(tab, each("Start the next day…", "Load the sample morning…"))
  expect tab.is_visible("Nyanza at 07:00 is still in the air. Record its landing first.")
  expect tab.count(css("dialog")) == 0 and tab.is_disabled("Undo")
}
