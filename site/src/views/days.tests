// Small days for the page's tests. They have the round numbers of rules/examples.tests and four
// slots, and their parcels, aircraft and batteries count from 1.
import json
import test_tabs { BrowserTab, css, open_tab }
import ../rules/aircraft { Aircraft, AircraftId }
import ../rules/base { Base }
import ../rules/battery { Battery }
import ../rules/day { Day }
import ../rules/examples { plane }
import ../rules/parcel { Parcel }
import ../rules/plan { Pairing, Plan }

pub fn open_day(day: Day) -> BrowserTab {
  tab = open_tab("/")
  tab.store(:local, "day", json.encode(day))
  tab
}

pub fn to(clinic: Str, parcel: Parcel, packed_at: Int? = none) -> Parcel {
  Parcel { ..parcel, clinic, packed_at }
}

pub fn day_with(
  parcels: [Parcel],
  flights: [(Int, Pairing)],
  aircraft: Int,
  batteries: Int,
) -> Day {
  var day = Day { base: Base {}, plan: Plan(4) }
  for parcel in parcels { day.save_parcel(none, parcel) }
  for id in 1..=aircraft { day.save_aircraft(none, Aircraft { ..plane, name: "A{id}" }) }
  for id in 1..=batteries {
    day.save_battery(none, Battery { name: "B{id}", rated: 1000, health: 100 })
  }

  for (slot, pairing) in flights { day.plan = day.plan.filling(slot, pairing) }
  day
}

// A1 flies at 120 km/h and A2 at 70, and both batteries hold 1,600 Wh.
pub fn fast_and_slow_day(parcels: [Parcel], flights: [(Int, Pairing)]) -> Day {
  var day = day_with(parcels, flights, 2, 2)
  day.base.aircraft[AircraftId(1)].airspeed = 120
  day.base.aircraft[AircraftId(2)].airspeed = 70
  for _, edit battery in day.base.batteries { battery.rated = 1600 }
  day
}

// Each slot's clinic, aircraft and battery, and then its arrival or "Held". An empty slot is "".
pub fn launches(tab: BrowserTab) -> List<Text> {
  List.filled_by(tab.count(css(".slot")), slot => {
    parts = ".clinic, .aircraft, .battery, .delivery, .held .verdict"
    tab.texts(css(".slot:nth-child({slot + 1}) :is({parts})")).join(" ")
  })
}

// The cases of the ticket "Run the day" have 16 slots, and two aircraft.
pub fn full_day(parcels: [Parcel], flights: [(Int, Pairing)], batteries: Int = 1) -> Day {
  Day { ..day_with(parcels, [], 2, batteries), plan: examples.plan_with(flights) }
}

pub fn now(tab: BrowserTab) -> Text { tab.texts(css(".present .time"))[0] }

pub fn set_now(tab: BrowserTab, time: Str) {
  tab.click("Set Now")
  tab.type("The time now", time)
  tab.click("Save")
}

// All that a slot's row says about its flight.
pub fn figures(tab: BrowserTab, slot: Int) -> Text {
  parts = ".clinic, .landing, .recharged, .return-charge, .energy, .verdict, .delivery, .flag"
  tab.texts(css(".slot:nth-child({slot + 1}) :is({parts})")).join(", ")
}

pub fn pick(tab: BrowserTab, item: Str) {
  tab.click("More")
  tab.click(item)
}
