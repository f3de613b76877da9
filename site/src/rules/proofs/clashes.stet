// The code finds clashes in the list of flights, and short_trips.stet in the slots. These lemmas
// show that the two agree.
part of clashes

spec fn is_fit(base: Base, flights: [Flight], need: Need, id: BatteryId) -> Bool {
  opaque

  minute = launch(base, need.slot)
  is_in_service(base, id)
    and forecast.is_full_after(base, flights, id, minute)
    and is_above_reserve(base, forecast.capacity_after(base, flights, id, minute), need.energy)
}

spec fn is_usable(
  base: Base,
  flights: [Flight],
  parcel: ParcelId,
  slot: Int,
  id: AircraftId,
) -> Bool {
  opaque

  readiness.can_carry(base, parcel, id)
    and forecast.is_free_after(base, flights, id, launch(base, slot))
}

proof fn fit_batteries_agree(base: Base, plan: Plan, flights: [Flight], need: Need) {
  require is_forecast(base, plan, flights), 0 <= need.slot < plan.slots.size
  claim has_fit_battery(base, plan, need.slot, need.energy)
    == any id: BatteryId { is_fit(base, flights, need, id) }

  prove every id: BatteryId {
    is_fit(base, flights, need, id)
      == (is_in_service(base, id)
        and is_full(base, plan.slots, need.slot, id)
        and is_above_reserve(base, capacity_at(base, plan.slots, need.slot, id), need.energy))
  } by {
    forecast.wear_agrees(base, plan.slots, plan.slots.size, flights, need.slot, id)
    forecast.fullness_agrees(base, plan.slots, plan.slots.size, flights, need.slot, id)
  }
}

proof fn usable_aircraft_agree(
  base: Base,
  plan: Plan,
  flights: [Flight],
  parcel: ParcelId,
  slot: Int,
) {
  require is_forecast(base, plan, flights), 0 <= slot < plan.slots.size
  claim every id: AircraftId {
    is_usable(base, flights, parcel, slot, id) == could_take(base, plan, parcel, slot, id)
  }
}

// The long trip isn't ready, and hasn't left.
proof fn long_trip_wants(base: Base, plan: Plan, flights: [Flight], short: Taker, clash: Clash) {
  require is_forecast(base, plan, flights), is_clash_with(base, plan, short, clash)
  claim base.parcels.has(clash.long_parcel) and not is_on_ready_flight(flights, clash.long_parcel)
  claim not base.has_launched(clash.long_parcel)
}

spec fn has_figures_of(short: Taker, flight: Flight) -> Bool {
  short.slot == flight.slot
    and short.parcel == flight.pairing.parcel
    and short.capacity == flight.capacity
    and short.full_again_at == flight.full_again_at
}

proof fn ready_takers_agree(base: Base, plan: Plan, flights: [Flight], short: Taker) {
  require is_forecast(base, plan, flights)
  claim is_ready_taker(base, plan, short)
    == any flight in flights { flight.is_ready() and has_figures_of(short, flight) }
}
