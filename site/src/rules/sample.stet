// The morning that a first visit shows. The places are real, and the figures are made up. Two of
// its flights are held on purpose, to show what the board does about that.
import ./aircraft { Aircraft, AircraftId }
import ./base { Base }
import ./battery { Battery, BatteryId }
import ./day { Day }
import ./parcel { Grams, Kilometers, Parcel, ParcelId }
import ./plan { Pairing, Plan }
import ./wind { Compass, Wind }

fn order(
  clinic: Str,
  contents: Str,
  weight: Grams,
  distance: Kilometers,
  bearing: Compass,
) -> Parcel {
  Parcel { clinic, contents, weight, distance, bearing }
}

const parcels = [
  Parcel { ..order("Nyanza", "O-negative blood", 1200, 30, :s), is_urgent: true },
  order("Gitwe", "Test strips", 500, 21, :ssw),
  order("Kibuye", "IV fluids", 3200, 45, :w),
  Parcel { ..order("Kibogora", "Platelets", 1500, 78, :wsw), is_urgent: true },
  order("Nemba", "Measles vaccine", 1600, 49, :n),
  order("Ruli", "Insulin", 800, 29, :ne),
  order("Nyamata", "Antibiotics", 1400, 38, :e),
  order("Kibilizi", "Malaria tablets", 1700, 63, :sse),
  order("Shyira", "Sutures", 900, 56, :nnw),
  Parcel { ..order("Muhororo", "Antivenom", 400, 20, :nw), is_urgent: true, packed_at: 8 * 60 },
  order("Kaduha", "Oral rehydration salts", 2800, 44, :sw),
  Parcel { ..order("Gisenyi", "Rabies vaccine", 600, 68, :nw), packed_at: 9 * 60 + 30 },
]

// They're named for birds, in Kinyarwanda: the dove, the swallow, the crane and the eagle.
const fleet = [
  Aircraft { name: "Inuma", max_load: 1800, airspeed: 100, cruise_power: 480, max_wind: 40 },
  Aircraft { name: "Intashya", max_load: 1800, airspeed: 100, cruise_power: 480, max_wind: 40 },
  Aircraft { name: "Umusambi", max_load: 2500, airspeed: 100, cruise_power: 500, max_wind: 45 },
  Aircraft { name: "Kagoma", max_load: 4000, airspeed: 90, cruise_power: 560, max_wind: 50 },
]

const batteries = [
  Battery { name: "B1", rated: 1200, health: 98 },
  Battery { name: "B2", rated: 1200, health: 82 },
  Battery { name: "B3", rated: 1200, health: 78 },
  Battery { name: "B4", rated: 1200, health: 71, opening_charge: 35 },
  Battery { name: "B5", rated: 1200, health: 62 },
  Battery { name: "B6", rated: 1200, health: 48 },
]

// Each is a slot, and then a parcel, an aircraft and a battery from the lists above, counted
// from 1.
const flights = [
  (0, 1, 1, 5),
  (1, 2, 2, 1),
  (2, 3, 4, 3),
  (3, 4, 3, 2),
  (5, 5, 2, 4),
  (7, 6, 1, 6),
  (8, 7, 4, 5),
  (10, 8, 2, 6),
  (12, 9, 1, 3),
]

pub fn morning() -> Day {
  var day = Day { base: Base { wind: Wind { speed: 18, from: :e } }, plan: Plan(16) }
  for parcel in parcels { day.save_parcel(none, parcel) }
  for aircraft in fleet { day.save_aircraft(none, aircraft) }
  for battery in batteries { day.save_battery(none, battery) }
  for (slot, parcel, aircraft, battery) in flights {
    pairing = Pairing {
      parcel: ParcelId(parcel),
      aircraft: AircraftId(aircraft),
      battery: BatteryId(battery),
    }

    day.plan = day.plan.filling(slot, pairing)
  }

  day
}
