// The code judges lists of flights. These lemmas show that its checks mean what ways.stet says.
part of making_room

proof fn way_is_sound(base: Base, plan: Plan, resort: LastResort) {
  require is_stranded(base, plan, resort.pairing.parcel),
    is_way(base, plan, resort.slot, resort.pairing)
  require are_routine_flights(base, plan, resort.sent_back)
  require every filled in plan.slots {
    if filled is some(it) and not is_urgent(base, it.parcel) { resort.sent_back.has(it.parcel) }
  }

  claim is_sound(base, plan, resort)

  after = resort.applied_to(plan)
  prove after.slots
    == other_urgent(base, plan, resort.pairing.parcel).with_item_at(resort.slot, resort.pairing)
  prove not releases_routine(base, plan, after)
}

proof fn clearing_agrees(
  base: Base,
  plan: Plan,
  before: [Flight],
  resort: LastResort,
  changed: Plan,
  after: [Flight],
) {
  require is_forecast(base, plan, before), is_forecast(base, changed, after)
  require leads_to(resort, plan, changed)
  claim flies_and_spares_the_rest(before, resort, after)
    == clears_the_way(base, plan, resort, changed)

  prove every slot in 0..changed.slots.size {
    if changed.slots[slot] is some(it) {
      is_on_ready_flight(after, it.parcel) == flies(base, changed.slots, slot)
    }
  }
}

spec fn has_released(before: [Flight], after: [Flight]) -> Bool {
  any now in after {
    now.is_ready() and not now.is_urgent and not is_on_ready_flight(before, now.pairing.parcel)
  }
}

proof fn releasing_agrees(
  base: Base,
  plan: Plan,
  before: [Flight],
  changed: Plan,
  after: [Flight],
) {
  require is_forecast(base, plan, before), is_forecast(base, changed, after)
  claim has_released(before, after) == releases_routine(base, plan, changed)
}
