// What it means for a change to the slots to do no harm. None of this runs: ordinary swaps,
// and the filling of empty slots, are proved to meet it.
import ./base { Base }
import ./parcel { ParcelId }
import ./plan { Plan }
import ./readiness { could_deliver_by, delivery, flies, is_ready, is_urgent }

part proofs/harm

pub spec fn is_harmless(base: Base, before: Plan, after: Plan) -> Bool {
  opaque

  holds_no_ready_parcel(base, before, after)
    and delays_no_urgent_flight(base, before, after)
    and takes_no_urgent_chance(base, before, after)
}

pub spec fn holds_no_ready_parcel(base: Base, before: Plan, after: Plan) -> Bool {
  opaque

  every parcel: ParcelId {
    if is_ready(base, before.slots, parcel) { is_ready(base, after.slots, parcel) }
  }
}

// An urgent parcel that had a slot still has one, and neither leaves nor arrives later.
pub spec fn delays_no_urgent_flight(base: Base, before: Plan, after: Plan) -> Bool {
  opaque

  every slot in 0..before.slots.size {
    if before.slots[slot] is some(was) and is_urgent(base, was.parcel) {
      any new_slot in 0..after.slots.size {
        after.slots[new_slot] is some(now)
          and now.parcel == was.parcel
          and new_slot <= slot
          and delivery(base, new_slot, now) <= delivery(base, slot, was)
      }
    }
  }
}

// An urgent parcel that's still waiting or held could be delivered as soon as it could before.
pub spec fn takes_no_urgent_chance(base: Base, before: Plan, after: Plan) -> Bool {
  opaque

  every parcel: ParcelId {
    if is_stranded(base, before, parcel) and is_stranded(base, after, parcel) {
      could_deliver_as_soon(base, before, after, parcel)
    }
  }
}

pub spec fn could_deliver_as_soon(base: Base, before: Plan, after: Plan, parcel: ParcelId) -> Bool {
  every minute: Int {
    if could_deliver_by(base, before.slots, parcel, minute) {
      could_deliver_by(base, after.slots, parcel, minute)
    }
  }
}

pub spec fn could_deliver_sooner(base: Base, before: Plan, after: Plan, parcel: ParcelId) -> Bool {
  opaque

  any minute: Int {
    could_deliver_by(base, after.slots, parcel, minute)
      and not could_deliver_by(base, before.slots, parcel, minute)
  }
}

// It's urgent, and it's waiting or held.
pub spec fn is_stranded(base: Base, plan: Plan, parcel: ParcelId) -> Bool {
  is_urgent(base, parcel) and not is_ready(base, plan.slots, parcel)
}

// Some routine parcel flies that didn't, or flies with another slot, aircraft or battery.
pub spec fn has_new_routine_flight(base: Base, before: Plan, after: Plan) -> Bool {
  opaque

  any slot in 0..after.slots.size {
    after.slots[slot] is some(now)
      and not is_urgent(base, now.parcel)
      and flies(base, after.slots, slot)
      and not (flies(base, before.slots, slot) and before.slots[slot] == now)
  }
}

// Every flight stays as it was, in its slot, and is ready or held as it was. Each new one is ready.
pub spec fn only_adds_ready_flights(base: Base, before: Plan, after: Plan) -> Bool {
  opaque

  after.slots.size == before.slots.size and every slot in 0..before.slots.size {
    if before.slots[slot] is none {
      after.slots[slot] is none or flies(base, after.slots, slot)
    } else {
      after.slots[slot] == before.slots[slot]
        and flies(base, after.slots, slot) == flies(base, before.slots, slot)
    }
  }
}
