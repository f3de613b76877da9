// Small days for the page's tests, with the round numbers of rules/examples.tests.
import json
import test_tabs { BrowserTab, css, open_tab }
import ../rules/aircraft { AircraftId }
import ../rules/base { Base, Settings }
import ../rules/battery { Health }
import ../rules/day { Day }
import ../rules/examples { base_with, plan_with }
import ../rules/parcel { Parcel }
import ../rules/plan { Pairing, SlotCount }

pub fn open_day(day: Day) -> BrowserTab {
  tab = open_tab("/")
  tab.store(:local, "day", json.encode(day))
  tab
}

pub fn to(clinic: Str, parcel: Parcel, packed_at: Int? = none) -> Parcel {
  Parcel { ..parcel, clinic, packed_at }
}

// There's a battery for each health. Each flight is a slot and its pairing.
pub fn day_with(
  parcels: [Parcel],
  flights: [(Int, Pairing)],
  healths: [Health] = [100],
  aircraft: Int = 2,
  slots: SlotCount = 16,
  settings: Settings = Settings {},
) -> Day {
  Day {
    base: Base { ..base_with(parcels, healths, aircraft: aircraft), settings },
    plan: plan_with(flights, slots: slots),
  }
}

// A1 flies at 120 km/h and A2 at 70, and both batteries hold 1,600 Wh.
pub fn fast_and_slow_day(parcels: [Parcel], flights: [(Int, Pairing)]) -> Day {
  var day = day_with(parcels, flights, healths: [100, 100], slots: 4)
  day.base.aircraft[AircraftId(1)].airspeed = 120
  day.base.aircraft[AircraftId(2)].airspeed = 70
  for _, edit battery in day.base.batteries { battery.rated = 1600 }
  day
}

// Each slot's clinic, aircraft and battery, and then its arrival or "Held". An empty slot is "".
pub fn launches(tab: BrowserTab) -> List<Text> {
  List.filled_by(tab.count(css(".slot")), slot => {
    parts = ".clinic, .aircraft, .battery, .delivery, .held .verdict"
    tab.texts(css(".slot:nth-child({slot + 1}) :is({parts})")).join(" ")
  })
}

pub fn now(tab: BrowserTab) -> Text { tab.texts(css(".present .time"))[0] }

pub fn set_now(tab: BrowserTab, time: Str) {
  tab.click("Set Now")
  tab.type("The time now", time)
  tab.click("Save")
}

// All that a slot's row says about its flight.
pub fn figures(tab: BrowserTab, slot: Int) -> Text {
  parts = ".clinic, .landing, .recharged, .return-charge, .energy, .verdict, .delivery, .flag"
  tab.texts(css(".slot:nth-child({slot + 1}) :is({parts})")).join(", ")
}

pub fn pick(tab: BrowserTab, item: Str) {
  tab.click("More")
  tab.click(item)
}
