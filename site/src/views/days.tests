// Small days for the page's tests, with the round numbers of rules/examples.tests.
import json
import test_tabs { BrowserTab, open_tab }
import ../rules/aircraft { AircraftId }
import ../rules/base { Base, Settings }
import ../rules/battery { Health }
import ../rules/day { Day }
import ../rules/examples { base_with, plan_with, routine }
import ../rules/parcel { Parcel }
import ../rules/plan { Pairing, SlotCount }

pub fn open_day(day: Day) -> BrowserTab {
  tab = open_tab("/")
  tab.store(:local, "day", json.encode(day))
  tab
}

pub fn to(clinic: Str, parcel: Parcel, packed_at: Int? = none) -> Parcel {
  Parcel { ..parcel, clinic, packed_at }
}

pub const kaduha_and_gitwe = [to("Kaduha", routine(50)), to("Gitwe", routine(10))]

// There's a battery for each health. Each flight is a slot and its pairing.
pub fn day_with(
  parcels: [Parcel],
  flights: [(Int, Pairing)],
  healths: [Health] = [100],
  aircraft: Int = 2,
  slots: SlotCount = 16,
  settings: Settings = Settings {},
) -> Day {
  Day {
    base: Base { ..base_with(parcels, healths, aircraft: aircraft), settings },
    plan: plan_with(flights, slots: slots),
  }
}

// A1 flies at 120 km/h and A2 at 70, and both batteries hold 1,600 Wh.
pub fn fast_and_slow_day(parcels: [Parcel], flights: [(Int, Pairing)]) -> Day {
  var day = day_with(parcels, flights, healths: [100, 100], slots: 4)
  day.base.aircraft[AircraftId(1)].airspeed = 120
  day.base.aircraft[AircraftId(2)].airspeed = 70
  for _, edit battery in day.base.batteries { battery.rated = 1600 }
  day
}
