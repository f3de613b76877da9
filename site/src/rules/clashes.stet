// Finds the short trips that take the only battery fit for a later long one.
import ./base { Base }
import ./forecast { Flight, aircraft_ready_at, battery_outlook, flight_of, is_on_ready_flight }
import ./parcel { Parcel, ParcelId }
import ./plan { Plan }

// The flight in `slot` still has its battery tied up when the long parcel wants it.
pub data Clash { slot: Int, long_parcel: ParcelId, wanted_at: Int }

data Need { energy: Int, at: Int }

pub fn clashes(base: Base, plan: Plan, flights: [Flight]) -> List<Clash> {
  // A parcel that's on a ready flight has its battery already.
  wanting = base.parcels.keys().filter(id => not is_on_ready_flight(flights, id))

  var found = List<Clash>()
  for short in flights {
    if not short.is_ready() { continue }
    for id in wanting {
      if base.parcels[id].distance <= base.parcels[short.pairing.parcel].distance { continue }
      need = need_after(base, plan, flights, short, id) else continue
      if takes_only_battery(base, flights, short, need) {
        found.push(Clash { slot: short.slot, long_parcel: id, wanted_at: need.at })
      }
    }
  }

  found
}

fn takes_only_battery(base: Base, flights: [Flight], short: Flight, need: Need) -> Bool {
  short.recharged_at > need.at
    and base.settings.keeps_reserve(short.capacity, need.energy)
    and not has_battery_for(base, flights, need)
}

fn has_battery_for(base: Base, flights: [Flight], need: Need) -> Bool {
  base.batteries.any((id, battery) => {
    outlook = battery_outlook(base, flights, id, need.at)
    battery.is_in_service
      and outlook.ready_at <= need.at
      and base.settings.keeps_reserve(outlook.capacity, need.energy)
  })
}

// What a parcel needs, if it would leave after the short flight. One that's waiting is taken to
// want the next empty slot for which it's packed and has an aircraft.
fn need_after(base: Base, plan: Plan, flights: [Flight], short: Flight, id: ParcelId) -> Need? {
  if flight_of(flights, id) is some(long) {
    if long.slot < short.slot { return none }
    return Need { energy: long.energy, at: long.launches_at }
  }

  parcel = base.parcels[id]
  for slot in short.slot + 1..plan.slots.size {
    at = base.settings.launch_time(slot)
    if at >= short.recharged_at { break }
    if plan.slots[slot] is not none or at < (parcel.packed_at else 0) { continue }
    if least_energy_at(base, flights, parcel, at) is some(energy) { return Need { energy, at } }
  }

  none
}

fn least_energy_at(base: Base, flights: [Flight], parcel: Parcel, minute: Int) -> Int? {
  energies = base.aircraft.filter_map((id, aircraft) => {
    if aircraft_ready_at(base, flights, id, minute) > minute { return none }
    if base.can_take(parcel, aircraft) { some(base.trip(parcel, aircraft).energy) } else { none }
  })

  energies.min()
}
