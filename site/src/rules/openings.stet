// Finds the ways in which a parcel could be added to a plan without upsetting it.
import ./base { Base }
import ./battery { wear }
import ./forecast { Flight, aircraft_ready_at, assess, battery_outlook }
import ./parcel { ParcelId }
import ./plan { Pairing, Plan }

// Each flight that would be ready in this slot, and would leave every ready flight ready.
pub fn openings(base: Base, flights: [Flight], slot: Int, parcel: ParcelId) -> List<Flight> {
  minute = base.settings.launch_time(slot)
  load = base.parcels[parcel]

  // `assess` decides. The checks before it only save time, since this runs for every empty slot.
  if minute < (load.packed_at else 0) { return [] }
  energy = base.least_energy(load) else return []
  free_aircraft =
    base.aircraft.keys().filter(id => aircraft_ready_at(base, flights, id, minute) <= minute)

  var found = List<Flight>()
  for battery, _ in base.batteries {
    outlook = battery_outlook(base, flights, battery, minute)
    if outlook.ready_at > minute { continue }
    if not base.settings.keeps_reserve(outlook.capacity, energy) { continue }
    for aircraft in free_aircraft {
      added = assess(base, flights, slot, Pairing { parcel, aircraft, battery })
      if added.is_ready() and not flights.any(other => would_hold(base, added, other)) {
        found.push(added)
      }
    }
  }

  found
}

fn would_hold(base: Base, added: Flight, other: Flight) -> Bool {
  if other.slot <= added.slot or not other.is_ready() { return false }
  is_aircraft_late = added.lands_at + base.settings.turnaround_minutes > other.launches_at
  is_battery_late = added.recharged_at > other.launches_at
  is_too_worn = not base.settings.keeps_reserve(other.capacity - wear(added.energy), other.energy)

  (other.pairing.aircraft == added.pairing.aircraft and is_aircraft_late)
    or (other.pairing.battery == added.pairing.battery and (is_battery_late or is_too_worn))
}

// An urgent parcel gets the fastest aircraft. Otherwise the weakest battery and the smallest
// aircraft that will do are best, since they leave the strong ones for trips that need them.
pub fn best_opening(base: Base, flights: [Flight], slot: Int, parcel: ParcelId) -> Flight? {
  openings(base, flights, slot, parcel).min_by(
    flight => (
      if flight.is_urgent { flight.delivers_at } else { 0 },
      flight.capacity,
      base.aircraft[flight.pairing.aircraft].max_load,
    )
  )
}

// The soonest that a parcel which is waiting or held could be delivered, with no other flight
// moved.
pub fn soonest_delivery(base: Base, plan: Plan, flights: [Flight], parcel: ParcelId) -> Int? {
  var soonest: Int? = none
  for slot in plan.slots_open_to(parcel) {
    if soonest is some(minute) and minute <= base.settings.launch_time(slot) { break }
    for flight in openings(base, flights, slot, parcel) {
      soonest = min(soonest else flight.delivers_at, flight.delivers_at)
    }
  }

  soonest
}
