// The code searches among the ready urgent flights, and judges lists of flights. These lemmas show
// that it misses no way, and that its checks mean what ways.stet says.
part of last_resort

spec fn lateness_of(base: Base, planned: Flight?, slot: Int, pairing: Pairing) -> Int {
  minute = delivery(base, slot, pairing)
  if planned is some(was) and slot <= was.slot and minute <= was.delivers_at { 0 } else { minute }
}

spec fn is_least(base: Base, plan: Plan, parcel: ParcelId, planned: Flight?, least: Int) -> Bool {
  every slot: Int {
    every way: Pairing {
      if way.parcel == parcel
          and is_way(base, plan, slot, way)
          and would_help(base, plan, slot, way) {
        least <= lateness_of(base, planned, slot, way)
      }
    }
  }
}

// It has just the urgent flights that are ready.
spec fn is_firm(base: Base, plan: Plan, firm: Plan) -> Bool {
  firm.slots.size == plan.slots.size and every slot in 0..plan.slots.size {
    is_kept =
      plan.slots[slot] is some(it) and is_urgent(base, it.parcel) and flies(base, plan.slots, slot)
    firm.slots[slot] == if is_kept { plan.slots[slot] } else { none }
  }
}

proof fn way_fits(base: Base, plan: Plan, firm: Plan, flights: [Flight], slot: Int, way: Pairing) {
  require is_firm(base, plan, firm), is_forecast(base, firm, flights)
  require is_stranded(base, plan, way.parcel), is_way(base, plan, slot, way)
  claim openings.fits_among(base, flights, slot, way)

  alone = other_urgent(base, plan, way.parcel).with_item_at(slot, way)
  readiness.fewer_still_fly(base, plan.slots, firm.slots)
  readiness.fewer_still_fly(base, alone, firm.slots.with_item_at(slot, way))
  openings.fitting_agrees(base, firm, flights, slot, way)
}

proof fn way_is_sound(base: Base, plan: Plan, resort: LastResort) {
  require is_stranded(base, plan, resort.pairing.parcel),
    is_way(base, plan, resort.slot, resort.pairing)
  require are_routine_flights(base, plan, resort.sent_back)
  require every filled in plan.slots {
    if filled is some(it) and not is_urgent(base, it.parcel) { resort.sent_back.has(it.parcel) }
  }

  claim is_sound(base, plan, resort)

  after = resort.applied_to(plan)
  prove after.slots
    == other_urgent(base, plan, resort.pairing.parcel).with_item_at(resort.slot, resort.pairing)
  prove not releases_routine(base, plan, after)
}

proof fn clearing_agrees(
  base: Base,
  plan: Plan,
  before: [Flight],
  resort: LastResort,
  changed: Plan,
  after: [Flight],
) {
  require is_forecast(base, plan, before), is_forecast(base, changed, after)
  require resort.leads_to(plan, changed)
  claim is_clear(before, resort, after) == clears_the_way(base, plan, resort, changed)

  prove every slot in 0..changed.slots.size {
    if changed.slots[slot] is some(it) {
      is_on_ready_flight(after, it.parcel) == flies(base, changed.slots, slot)
    }
  }
}

spec fn has_released(before: [Flight], after: [Flight]) -> Bool {
  any now in after {
    now.is_ready() and not now.is_urgent and not is_on_ready_flight(before, now.pairing.parcel)
  }
}

proof fn releasing_agrees(
  base: Base,
  plan: Plan,
  before: [Flight],
  changed: Plan,
  after: [Flight],
) {
  require is_forecast(base, plan, before), is_forecast(base, changed, after)
  claim has_released(before, after) == releases_routine(base, plan, changed)
}

spec fn delivers_before(base: Base, slot: Int, pairing: Pairing, to_beat: Int?) -> Bool {
  minute = to_beat else return true
  delivery(base, slot, pairing) < minute
}

spec fn has_no_way_in(base: Base, plan: Plan, slot: Int, parcel: ParcelId) -> Bool {
  every way: Pairing {
    not (way.parcel == parcel
      and is_way(base, plan, slot, way)
      and would_help(base, plan, slot, way))
  }
}
