// Finds the short trips that take the only battery fit for a later long one.
import ./aircraft { AircraftId }
import ./base { Base }
import ./battery { BatteryId }
import ./charging { full_again_at }
import ./forecast { Flight, aircraft_ready_at, battery_outlook, flight_of, is_on_ready_flight }
import ./parcel { ParcelId }
import ./plan { Plan }
import ./readiness {
  capacity_at, has_left, is_above_reserve, is_full, is_in_service, launch, trip_of,
}
import ./safety { is_forecast }
import ./short_trips {
  could_leave, could_take, has_fit_battery, is_clash, is_clash_with, is_launched_taker,
  is_least_energy, is_ready_taker, is_taker, would_need,
}

part proofs/clashes

// The flight in `slot` still has its battery tied up when the long parcel wants it.
pub data Clash { slot: Int, long_parcel: ParcelId, wanted_at: Int }

// A flight that has its battery until `full_again_at`. That's fit for a trip by what it holds.
pub data Taker { slot: Size, parcel: ParcelId, capacity: Int, full_again_at: Int }

data Need { energy: Int, slot: Int }

pub fn clashes(base: Base, plan: Plan, flights: [Flight]) -> List<Clash> {
  spec applies = is_forecast(base, plan, flights)

  // Each warning is true, and none is missed.
  claim every clash in result {
    if applies { is_clash(base, plan, clash) }
  }

  claim every clash: Clash {
    if applies and is_clash(base, plan, clash) { result.has(clash) }
  }

  // A parcel that has left, or is on a ready flight, has its battery already.
  wanting = base.parcels.keys()
    .filter(id => not is_on_ready_flight(flights, id) and not base.has_launched(id))
  prove every clash: Clash {
    every short: Taker {
      if applies and is_clash_with(base, plan, short, clash) { wanting.has(clash.long_parcel) }
    }
  } by {
    if applies and is_clash_with(base, plan, short, clash) {
      long_trip_wants(base, plan, flights, short, clash)
    }
  }

  shorts = launched_takers(base) + ready_takers(flights)
  prove every short: Taker {
    if applies { shorts.has(short) == is_taker(base, plan, short) }
  } by {
    if applies { ready_takers_agree(base, plan, flights, short) }
  }

  var found = List<Clash>()
  for done, short in shorts {
    invariant every clash: Clash {
      every earlier in shorts[..done] {
        if applies and is_clash_with(base, plan, earlier, clash) { found.has(clash) }
      }
    }

    for tried, id in wanting {
      invariant every clash in found {
        if applies { is_clash(base, plan, clash) }
      }

      invariant every clash: Clash {
        if applies
            and is_clash_with(base, plan, short, clash)
            and wanting[..tried].has(clash.long_parcel) {
          found.has(clash)
        }
      }

      if clash_between(base, plan, flights, short, id) is some(clash) { found.push(clash) }
    }
  }

  found
}

// A launched flight's battery is judged as it is now, since its condition may have been changed.
fn launched_takers(base: Base) -> List<Taker> {
  claim every short: Taker { result.has(short) == is_launched_taker(base, short) }

  base.launches.filter(it => base.batteries[it.pairing.battery].is_in_service).map(it => Taker {
    slot: it.slot,
    parcel: it.pairing.parcel,
    capacity: charging.capacity_left(base, it.pairing.battery),
    full_again_at: full_again_at(base, it),
  })
}

fn ready_takers(flights: [Flight]) -> List<Taker> {
  claim every short: Taker {
    result.has(short)
      == any flight in flights { flight.is_ready() and has_figures_of(short, flight) }
  }

  flights.filter(it => it.is_ready()).map(it => Taker {
    slot: it.slot,
    parcel: it.pairing.parcel,
    capacity: it.capacity,
    full_again_at: it.full_again_at,
  })
}

fn clash_between(base: Base, plan: Plan, flights: [Flight], short: Taker, id: ParcelId) -> Clash? {
  spec applies = is_forecast(base, plan, flights) and not has_left(base, id)
  claim if applies and result is some(clash) { is_clash_with(base, plan, short, clash) }
  claim every clash: Clash {
    if applies and is_clash_with(base, plan, short, clash) and clash.long_parcel == id {
      result == clash
    }
  }

  if base.parcels[id].distance <= base.parcels[short.parcel].distance { return none }
  need = try need_after(base, plan, flights, short, id)
  wanted_at = base.settings.launch_time(need.slot)
  prove wanted_at == launch(base, need.slot)
  takes_only_battery = short.full_again_at > wanted_at
    and base.settings.keeps_reserve(short.capacity, need.energy)
    and not has_battery_for(base, flights, need)

  if takes_only_battery { Clash { slot: short.slot, long_parcel: id, wanted_at } } else { none }
}

fn has_battery_for(base: Base, flights: [Flight], need: Need) -> Bool {
  claim every plan: Plan {
    if is_forecast(base, plan, flights) and 0 <= need.slot < plan.slots.size {
      result == has_fit_battery(base, plan, need.slot, need.energy)
    }
  } by {
    fit_batteries_agree(base, plan, flights, need)
  }

  minute = base.settings.launch_time(need.slot)
  for id, battery in base.batteries {
    invariant every done: BatteryId { _rest.has(done) or not is_fit(base, flights, need, done) }

    outlook = battery_outlook(base, flights, id, minute)
    will_do = battery.is_in_service
      and outlook.full_at <= minute
      and base.settings.keeps_reserve(outlook.capacity, need.energy)
    prove will_do == is_fit(base, flights, need, id)
    if will_do { return true }
  }

  false
}

// What a parcel needs, if it would leave after the short flight. One that's waiting is taken to
// want the next empty slot for which it's packed and has an aircraft.
fn need_after(base: Base, plan: Plan, flights: [Flight], short: Taker, id: ParcelId) -> Need? {
  spec applies = is_forecast(base, plan, flights)
  claim if applies and result is some(need) {
    would_need(base, plan, id, short.slot, need.slot, need.energy)
  }

  claim every slot in 0..plan.slots.size {
    every energy: Int {
      if applies
          and would_need(base, plan, id, short.slot, slot, energy)
          and launch(base, slot) < short.full_again_at {
        result == Need { energy, slot }
      }
    }
  }

  if flight_of(flights, id) is some(long) {
    if long.slot <= short.slot or not base.is_open(long.slot) { return none }
    return Need { energy: long.energy, slot: long.slot }
  }

  packed_at = base.parcels[id].packed_by()
  for slot in short.slot + 1..plan.slots.size {
    invariant every sooner in short.slot + 1..slot {
      if applies { not could_leave(base, plan, id, sooner) }
    }

    at = base.settings.launch_time(slot)
    prove at == launch(base, slot)
    if at >= short.full_again_at { break }
    if plan.slots[slot] is not none or not base.is_open(slot) or at < packed_at { continue }
    if least_energy_in(base, flights, id, slot) is some(energy) { return Need { energy, slot } }
  }

  none
}

fn least_energy_in(base: Base, flights: [Flight], id: ParcelId, slot: Int) -> Int? {
  claim every plan: Plan {
    if is_forecast(base, plan, flights) and 0 <= slot < plan.slots.size {
      match result {
        some(energy) => is_least_energy(base, plan, id, slot, energy)
        none => every aircraft: AircraftId { not could_take(base, plan, id, slot, aircraft) }
      }
    }
  } by {
    usable_aircraft_agree(base, plan, flights, id, slot)
  }

  (parcel, minute) = (base.parcels[id], base.settings.launch_time(slot))
  var least: Int? = none
  for aircraft_id, aircraft in base.aircraft {
    invariant if slot >= 0 and least is some(energy) {
      any done: AircraftId {
        is_usable(base, flights, id, slot, done) and trip_of(base, id, done).energy == energy
      }
    }

    invariant every done: AircraftId {
      if slot >= 0 and not _rest.has(done) and is_usable(base, flights, id, slot, done) {
        least is some(energy) and energy <= trip_of(base, id, done).energy
      }
    }

    if not base.can_take(parcel, aircraft) { continue }
    energy = base.trip(parcel, aircraft).energy
    if least is some(found) and found <= energy { continue }
    if aircraft_ready_at(base, flights, aircraft_id, minute) > minute { continue }
    prove if slot >= 0 {
      is_usable(base, flights, id, slot, aircraft_id)
        and trip_of(base, id, aircraft_id).energy == energy
    }

    least = min(least else energy, energy)
  }

  least
}
