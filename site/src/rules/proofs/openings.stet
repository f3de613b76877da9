// The code tries a pairing against the list of flights. These lemmas show that it finds just the
// pairings that could be added to the slots.
part of openings

spec fn spares(base: Base, slot: Int, added: Pairing, other: Flight) -> Bool {
  if other.slot <= slot or not other.is_ready() { return true }
  is_back =
    readiness.landing(base, slot, added) + base.settings.turnaround_minutes <= other.launches_at
  is_recharged = readiness.recharged(base, slot, added) <= other.launches_at
  is_strong =
    readiness.is_above_reserve(base, other.capacity - readiness.wear_of(base, added), other.energy)

  (other.pairing.aircraft != added.aircraft or is_back)
    and (other.pairing.battery != added.battery or (is_recharged and is_strong))
}

pub spec fn fits_among(base: Base, flights: [Flight], slot: Int, pairing: Pairing) -> Bool {
  opaque

  forecast.could_fly_after(base, flights, slot, pairing)
    and every other in flights { spares(base, slot, pairing, other) }
}

pub spec fn is_opening(base: Base, flights: [Flight], flight: Flight) -> Bool {
  has_own_figures(base, flight) and fits_among(base, flights, flight.slot, flight.pairing)
}

pub proof fn fitting_agrees(
  base: Base,
  plan: Plan,
  flights: [Flight],
  slot: Int,
  pairing: Pairing,
) {
  require is_forecast(base, plan, flights),
    0 <= slot < plan.slots.size,
    not flies(base, plan.slots, slot)
  claim fits_among(base, flights, slot, pairing) == could_add(base, plan.slots, slot, pairing)

  (slots, end) = (plan.slots, plan.slots.size)
  forecast.wear_agrees(base, slots, end, flights, slot, pairing.battery)
  forecast.fullness_agrees(base, slots, end, flights, slot, pairing.battery)
  forecast.freedom_agrees(base, slots, end, flights, slot, pairing.aircraft)
  prove every other in flights {
    spares(base, slot, pairing, other)
      == readiness.spares_slot(base, slots, slot, pairing, other.slot)
  }

  readiness.adds_if_it_fits(base, slots, slot, pairing)
}

pub proof fn openings_agree(base: Base, plan: Plan, flights: [Flight], slot: Int) {
  require is_forecast(base, plan, flights),
    0 <= slot < plan.slots.size,
    not flies(base, plan.slots, slot)
  claim every pairing: Pairing {
    fits_among(base, flights, slot, pairing) == could_add(base, plan.slots, slot, pairing)
  } by {
    fitting_agrees(base, plan, flights, slot, pairing)
  }
}

proof fn takes_no_less(base: Base, plan: Plan, slot: Int, pairing: Pairing) {
  require could_add(base, plan.slots, slot, pairing)
  claim base.parcels.get(pairing.parcel) is some(parcel)
    and base.least_minutes_out(parcel) is some(least)
    and base.settings.launch_time(slot) + least <= delivery(base, slot, pairing)

  prove flies(base, plan.slots.with_item_at(slot, pairing), slot)
}
