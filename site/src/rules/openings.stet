// Finds the ways in which a parcel could be added to a plan without upsetting it.
import ./aircraft { AircraftId }
import ./base { Base }
import ./battery { wear }
import ./forecast { Flight, aircraft_ready_at, assess, battery_outlook }
import ./parcel { ParcelId }
import ./plan { Pairing, Plan }
import ./readiness { could_add, could_deliver_by, delivery, flies, is_ready, overdue_parts }
import ./safety { is_forecast, has_own_figures }

part proofs/openings

// Each flight that would be ready in this slot, and would leave every ready flight ready.
pub fn openings(base: Base, flights: [Flight], slot: Int, parcel: ParcelId) -> List<Flight> {
  claim if slot >= 0 {
    every flight in result {
      flight.slot == slot and flight.pairing.parcel == parcel and is_opening(base, flights, flight)
    }
  }

  claim every pairing: Pairing {
    if slot >= 0 and pairing.parcel == parcel and fits_among(base, flights, slot, pairing) {
      any flight in result { flight.pairing == pairing }
    }
  }

  minute = base.settings.launch_time(slot)
  load = base.parcels[parcel]

  // `assess` decides. The checks before it only save time, since this runs for every empty slot.
  if not base.is_open(slot) or minute < load.packed_by() { return [] }
  energy = base.least_energy(load) else return []
  free_aircraft = aircraft_free_at(base, flights, minute)

  prove every pairing: Pairing {
    if slot >= 0 and pairing.parcel == parcel and fits_among(base, flights, slot, pairing) {
      free_aircraft.has(pairing.aircraft) and energy <= readiness.energy_of(base, pairing)
    }
  }

  var found = List<Flight>()
  for battery, _ in base.batteries {
    invariant every pairing: Pairing {
      if slot >= 0 and pairing.parcel == parcel and fits_among(base, flights, slot, pairing) {
        _rest.has(pairing.battery) or any flight in found { flight.pairing == pairing }
      }
    }

    outlook = battery_outlook(base, flights, battery, minute)
    if outlook.full_at > minute { continue }
    if not base.settings.keeps_reserve(outlook.capacity, energy) { continue }
    spec earlier = found
    for done, aircraft in free_aircraft {
      invariant earlier.is_prefix_of(found)
      invariant every tried in free_aircraft[..done] {
        pairing = Pairing { parcel, aircraft: tried, battery }
        if slot >= 0 and fits_among(base, flights, slot, pairing) {
          any flight in found { flight.pairing == pairing }
        }
      }

      added = assess(base, flights, slot, Pairing { parcel, aircraft, battery })
      if added.is_ready() and not flights.any(other => would_hold(base, added, other)) {
        found.push(added)
      }
    }
  }

  found
}

fn aircraft_free_at(base: Base, flights: [Flight], minute: Int) -> List<AircraftId> {
  claim every id, _ in base.aircraft {
    if minute >= base.settings.first_launch and forecast.is_free_after(base, flights, id, minute) {
      result.has(id)
    }
  }

  var free = List<AircraftId>()
  for id, _ in base.aircraft {
    if aircraft_ready_at(base, flights, id, minute) <= minute { free.push(id) }
  }

  free
}

pub fn would_hold(base: Base, added: Flight, other: Flight) -> Bool {
  claim if has_own_figures(base, added) {
    result == not spares(base, added.slot, added.pairing, other)
  }

  if other.slot <= added.slot or not other.is_ready() { return false }
  is_aircraft_late = added.lands_at + base.settings.turnaround_minutes > other.launches_at
  is_battery_late = added.full_again_at > other.launches_at
  is_too_worn = not base.settings.keeps_reserve(other.capacity - wear(added.energy), other.energy)

  (other.pairing.aircraft == added.pairing.aircraft and is_aircraft_late)
    or (other.pairing.battery == added.pairing.battery and (is_battery_late or is_too_worn))
}

// An urgent parcel gets the fastest aircraft, and then as little as it can of what's overdue.
// Otherwise the weakest battery and the smallest aircraft that will do are best, since they leave
// the strong ones for trips that need them.
pub fn best_opening(base: Base, flights: [Flight], slot: Int, parcel: ParcelId) -> Flight? {
  claim if slot >= 0 and result is some(flight) {
    flight.slot == slot and flight.pairing.parcel == parcel and is_opening(base, flights, flight)
  }

  claim every pairing: Pairing {
    if slot >= 0 and pairing.parcel == parcel and fits_among(base, flights, slot, pairing) {
      result is not none
    }
  }

  if base.parcels[parcel].is_urgent { return fastest_opening(base, flights, slot, parcel) }
  openings(base, flights, slot, parcel).min_by(flight => strength(base, flight))
}

fn fastest_opening(base: Base, flights: [Flight], slot: Int, parcel: ParcelId) -> Flight? {
  claim if slot >= 0 and result is some(flight) {
    flight.slot == slot and flight.pairing.parcel == parcel and is_opening(base, flights, flight)
  }

  claim every pairing: Pairing {
    if slot >= 0 and pairing.parcel == parcel and fits_among(base, flights, slot, pairing) {
      result is some(flight) and is_as_good(base, flight, slot, pairing)
    }
  }

  openings(base, flights, slot, parcel)
    .min_by(it => (it.delivers_at, base.overdue_parts(it.pairing), strength(base, it)))
}

fn rank(base: Base, flight: Flight) -> (Int, Int) {
  (flight.delivers_at, base.overdue_parts(flight.pairing))
}

pub fn strength(base: Base, flight: Flight) -> (Int, Int) {
  (flight.capacity, base.aircraft[flight.pairing.aircraft].max_load)
}

pub spec fn is_open_to(plan: Plan, slot: Int, parcel: ParcelId) -> Bool {
  0 <= slot < plan.slots.size and (plan.slots[slot] is none or plan.slots[slot]?.parcel == parcel)
}

// No opening would deliver this flight's parcel sooner, or win a tie with it.
pub spec fn arrives_first(base: Base, plan: Plan, flight: Flight) -> Bool {
  parcel = flight.pairing.parcel
  flight.delivers_at == delivery(base, flight.slot, flight.pairing)
    and every slot in 0..plan.slots.size {
      if is_open_to(plan, slot, parcel) { is_unbeaten(base, plan, slot, parcel, flight) }
    }
}

// The first to arrive is best. A tie goes to the one that counts least on overdue flights, and then
// to the earlier slot.
spec fn is_as_good(base: Base, flight: Flight, slot: Int, pairing: Pairing) -> Bool {
  minute = delivery(base, slot, pairing)
  if flight.delivers_at != minute { return flight.delivers_at < minute }
  (own, other) = (overdue_parts(base, flight.pairing), overdue_parts(base, pairing))
  if own != other { own < other } else { flight.slot <= slot }
}

// Nothing that could be added in this slot would be better than `best`.
pub spec fn is_unbeaten(
  base: Base,
  plan: Plan,
  slot: Int,
  parcel: ParcelId,
  best: Flight?,
) -> Bool {
  every pairing: Pairing {
    if pairing.parcel == parcel and could_add(base, plan.slots, slot, pairing) {
      best is some(flight) and is_as_good(base, flight, slot, pairing)
    }
  }
}

// The flight that would deliver a waiting or held parcel first, with no other flight moved.
pub fn soonest_opening(base: Base, plan: Plan, flights: [Flight], parcel: ParcelId) -> Flight? {
  spec applies = is_forecast(base, plan, flights) and not is_ready(base, plan.slots, parcel)

  claim if applies and result is some(flight) {
    flight.pairing.parcel == parcel
      and is_open_to(plan, flight.slot, parcel)
      and could_add(base, plan.slots, flight.slot, flight.pairing)
      and arrives_first(base, plan, flight)
  }

  claim every slot in 0..plan.slots.size {
    if applies and is_open_to(plan, slot, parcel) { is_unbeaten(base, plan, slot, parcel, result) }
  }

  if base.has_launched(parcel) { return none }
  quickest = try base.least_minutes_out(base.parcels[parcel])
  prove every slot in 0..plan.slots.size {
    every pairing: Pairing {
      if pairing.parcel == parcel and could_add(base, plan.slots, slot, pairing) {
        base.settings.launch_time(slot) + quickest <= delivery(base, slot, pairing)
      }
    }
  } by {
    if could_add(base, plan.slots, slot, pairing) { takes_no_less(base, plan, slot, pairing) }
  }

  var soonest: Flight? = none
  open = plan.slots_open_to(parcel)
  for done, slot in open {
    invariant every tried in open[..done] {
      if applies { is_unbeaten(base, plan, tried, parcel, soonest) }
    }

    invariant if applies and soonest is some(best) {
      best.pairing.parcel == parcel
        and open[..done].has(best.slot)
        and could_add(base, plan.slots, best.slot, best.pairing)
        and best.delivers_at == delivery(base, best.slot, best.pairing)
    }

    at_best = (base.settings.launch_time(slot) + quickest, 0)
    if soonest is some(best) and rank(base, best) <= at_best { break }

    proof if applies { openings_agree(base, plan, flights, slot) }
    flight = fastest_opening(base, flights, slot, parcel) else continue
    if soonest is some(best) and rank(base, best) <= rank(base, flight) { continue }
    soonest = flight
  }

  soonest
}

// The soonest that a parcel which is waiting or held could be delivered, with no other flight
// moved.
pub fn soonest_delivery(base: Base, plan: Plan, flights: [Flight], parcel: ParcelId) -> Int? {
  spec applies = is_forecast(base, plan, flights) and not is_ready(base, plan.slots, parcel)

  // It could be there by then.
  claim if applies and result is some(minute) { could_deliver_by(base, plan.slots, parcel, minute) }

  // No slot, aircraft and battery would get it there sooner.
  claim every minute: Int {
    if applies and could_deliver_by(base, plan.slots, parcel, minute) {
      result is some(found) and found <= minute
    }
  }

  soonest_opening(base, plan, flights, parcel)?.delivers_at
}
