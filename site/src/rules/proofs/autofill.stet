// What holds for one added flight holds for a run of them.
part of autofill

spec fn has_no_repeats(parcels: [ParcelId]) -> Bool {
  every later in 0..parcels.size {
    every earlier in 0..later { parcels[earlier] != parcels[later] }
  }
}

spec fn could_fill(base: Base, plan: Plan, slot: Int, pairing: Pairing) -> Bool {
  0 <= slot < plan.slots.size
    and plan.slots[slot] is none
    and could_add(base, plan.slots, slot, pairing)
}

proof fn adding_one(base: Base, plan: Plan, fuller: Plan, slot: Int, pairing: Pairing) {
  require could_fill(base, plan, slot, pairing),
    fuller.slots == plan.slots.with_item_at(slot, pairing)
  claim only_adds_ready_flights(base, plan, fuller)
}
