// What holds for one added flight holds for a run of them.
part of autofill

spec fn has_no_repeats(parcels: [ParcelId]) -> Bool {
  every later in 0..parcels.size {
    every earlier in 0..later { parcels[earlier] != parcels[later] }
  }
}

spec fn could_fill(base: Base, plan: Plan, slot: Int, pairing: Pairing) -> Bool {
  0 <= slot < plan.slots.size
    and plan.slots[slot] is none
    and could_add(base, plan.slots, slot, pairing)
}

spec fn has_no_opening(base: Base, plan: Plan, parcel: ParcelId) -> Bool {
  opaque

  every slot in 0..plan.slots.size {
    every pairing: Pairing {
      pairing.parcel != parcel or not could_fill(base, plan, slot, pairing)
    }
  }
}

proof fn adding_one(base: Base, plan: Plan, fuller: Plan, slot: Int, added: Pairing) {
  require could_fill(base, plan, slot, added), fuller.slots == plan.slots.with_item_at(slot, added)
  claim only_adds_ready_flights(base, plan, fuller)
  claim holds_no_ready_parcel(base, plan, fuller)
    and harm.delays_no_urgent_flight(base, plan, fuller)
  claim every id: ParcelId {
    is_waiting(fuller.slots, id) == (is_waiting(plan.slots, id) and id != added.parcel)
  }

  claim every id: ParcelId {
    if has_no_opening(base, plan, id) { has_no_opening(base, fuller, id) }
  }

  prove every other in 0..plan.slots.size {
    every pairing: Pairing {
      if could_fill(base, fuller, other, pairing) { could_fill(base, plan, other, pairing) }
    }
  } by {
    readiness.adding_opens_nothing(base, plan.slots, slot, added, other, pairing)
  }
}
