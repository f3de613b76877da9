// The code judges a flight by the list of flights before it, and readiness.stet by the slots.
// These lemmas show that the two agree.
part of forecast

pub spec fn wear_before(flights: [Flight], id: BatteryId, minute: Int) -> Int {
  flights.sum(
    flight => if flight.pairing.battery == id
        and flight.is_ready()
        and flight.launches_at < minute {
      flight.energy.ceil_div(1000)
    } else {
      0
    }
  )
}

pub spec fn is_full_after(base: Base, flights: [Flight], id: BatteryId, minute: Int) -> Bool {
  is_refilled(base, id, minute) and every flight in flights {
    if flight.pairing.battery == id and flight.is_ready() and flight.launches_at < minute {
      flight.full_again_at <= minute
    }
  }
}

pub spec fn is_free_after(base: Base, flights: [Flight], id: AircraftId, minute: Int) -> Bool {
  is_turned_around(base, id, minute) and every flight in flights {
    if flight.pairing.aircraft == id and flight.is_ready() and flight.launches_at < minute {
      flight.lands_at + base.settings.turnaround_minutes <= minute
    }
  }
}

pub spec fn capacity_after(base: Base, flights: [Flight], id: BatteryId, minute: Int) -> Int {
  capacity_left(base, id) - wear_before(flights, id, minute)
}

pub spec fn could_fly_after(base: Base, flights: [Flight], slot: Int, pairing: Pairing) -> Bool {
  minute = launch(base, slot)
  capacity = capacity_after(base, flights, pairing.battery, minute)

  readiness.is_open(base, slot)
    and not readiness.has_left(base, pairing.parcel)
    and readiness.is_packed(base, slot, pairing.parcel)
    and readiness.can_carry(base, pairing.parcel, pairing.aircraft)
    and is_free_after(base, flights, pairing.aircraft, minute)
    and readiness.is_in_service(base, pairing.battery)
    and is_full_after(base, flights, pairing.battery, minute)
    and readiness.is_above_reserve(base, capacity, readiness.energy_of(base, pairing))
}

pub spec fn is_judged_after(base: Base, flights: [Flight], flight: Flight) -> Bool {
  flight.is_ready() == could_fly_after(base, flights, flight.slot, flight.pairing)
    and flight.capacity
      == capacity_after(base, flights, flight.pairing.battery, launch(base, flight.slot))
    and safety.has_own_figures(base, flight)
}

pub proof fn wear_agrees(
  base: Base,
  slots: [Pairing?],
  end: Int,
  flights: [Flight],
  slot: Int,
  id: BatteryId,
) {
  require is_forecast_before(base, slots, end, flights), 0 <= slot
  decreases end
  claim capacity_at(base, slots, min(slot, end), id)
    == capacity_left(base, id) - wear_before(flights, id, launch(base, slot))

  if end > 0 {
    if slots[end - 1] is none {
      wear_agrees(base, slots, end - 1, flights, slot, id)
    } else {
      prove flights.size > 0 and flights[flights.size - 1].slot == end - 1
      wear_agrees(base, slots, end - 1, flights[..flights.size - 1], slot, id)
    }
  }
}

pub proof fn fullness_agrees(
  base: Base,
  slots: [Pairing?],
  end: Int,
  flights: [Flight],
  slot: Int,
  id: BatteryId,
) {
  require is_forecast_before(base, slots, end, flights), 0 <= slot <= end
  claim is_full(base, slots, slot, id) == is_full_after(base, flights, id, launch(base, slot))
}

pub proof fn freedom_agrees(
  base: Base,
  slots: [Pairing?],
  end: Int,
  flights: [Flight],
  slot: Int,
  id: AircraftId,
) {
  require is_forecast_before(base, slots, end, flights), 0 <= slot <= end
  claim is_free(base, slots, slot, id) == is_free_after(base, flights, id, launch(base, slot))
}

pub proof fn judged_rightly(
  base: Base,
  slots: [Pairing?],
  end: Int,
  flights: [Flight],
  flight: Flight,
) {
  require is_forecast_before(base, slots, end, flights), 0 <= flight.slot <= end
  require is_judged_after(base, flights, flight)
  claim is_judged_rightly(base, slots, flight)

  wear_agrees(base, slots, end, flights, flight.slot, flight.pairing.battery)
  fullness_agrees(base, slots, end, flights, flight.slot, flight.pairing.battery)
  freedom_agrees(base, slots, end, flights, flight.slot, flight.pairing.aircraft)
}

pub proof fn readiness_agrees(base: Base, plan: Plan, flights: [Flight], parcel: ParcelId) {
  require is_forecast(base, plan, flights)
  claim is_on_ready_flight(flights, parcel) == readiness.is_ready(base, plan.slots, parcel)
}
