// Finds the short trips that take the only battery fit for a later long one.
import ./base { Base }
import ./forecast { Flight, battery_outlook, flight_of, is_on_ready_flight }
import ./parcel { ParcelId }

// The flight in `slot` still has its battery tied up when the long parcel wants it.
pub data Clash { slot: Int, long_parcel: ParcelId, wanted_at: Int }

data Need { energy: Int, at: Int }

pub fn clashes(base: Base, flights: [Flight]) -> List<Clash> {
  // A parcel that's on a ready flight has its battery already.
  wanting = base.parcels.keys().filter(id => not is_on_ready_flight(flights, id))

  var found = List<Clash>()
  for short in flights {
    if not short.is_ready() { continue }
    for id in wanting {
      if base.parcels[id].distance <= base.parcels[short.pairing.parcel].distance { continue }
      need = need_after(base, flights, short, id) else continue
      if takes_only_battery(base, flights, short, need) {
        found.push(Clash { slot: short.slot, long_parcel: id, wanted_at: need.at })
      }
    }
  }

  found
}

fn takes_only_battery(base: Base, flights: [Flight], short: Flight, need: Need) -> Bool {
  short.recharged_at > need.at
    and base.settings.keeps_reserve(short.capacity, need.energy)
    and not has_battery_for(base, flights, need)
}

fn has_battery_for(base: Base, flights: [Flight], need: Need) -> Bool {
  base.batteries.any((id, battery) => {
    outlook = battery_outlook(base, flights, id, need.at)
    battery.is_in_service
      and outlook.ready_at <= need.at
      and base.settings.keeps_reserve(outlook.capacity, need.energy)
  })
}

// What a parcel needs, if it would leave after the short flight. One that has no slot yet is taken
// to want the next, or to want a battery as soon as it's packed.
fn need_after(base: Base, flights: [Flight], short: Flight, id: ParcelId) -> Need? {
  if flight_of(flights, id) is some(long) {
    if long.slot < short.slot { return none }
    return Need { energy: long.energy, at: long.launches_at }
  }

  parcel = base.parcels[id]
  next_launch = base.settings.launch_time(short.slot + 1)
  Need { energy: try base.least_energy(parcel), at: max(next_launch, parcel.packed_at else 0) }
}
