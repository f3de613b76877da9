// The ways in which a held or waiting urgent parcel could fly, and what taking one may do to the
// other flights. None of this runs: the last resorts are proved to meet it.
import ./base { Base }
import ./harm { is_stranded }
import ./last_resort { LastResort }
import ./parcel { ParcelId }
import ./plan { Pairing, Plan }
import ./readiness { could_deliver_by, delivery, flies, is_ready, is_urgent, is_waiting }

// The parcel is urgent. It's held, or else it's waiting, and no empty slot would deliver it as soon
// as this slot and pairing.
pub spec fn would_help(base: Base, plan: Plan, slot: Int, way: Pairing) -> Bool {
  opaque

  is_stranded(base, plan, way.parcel)
    and not (is_waiting(plan.slots, way.parcel)
      and could_deliver_by(base, plan.slots, way.parcel, delivery(base, slot, way)))
}

// No other urgent parcel has the slot. With every routine flight that hasn't left off the board,
// the pairing would fly there, and so would each urgent flight that's ready now.
pub spec fn is_way(base: Base, plan: Plan, slot: Int, pairing: Pairing) -> Bool {
  opaque

  if not 0 <= slot < plan.slots.size { return false }
  if is_other_urgent(base, plan.slots[slot], pairing.parcel) { return false }
  alone = other_urgent(base, plan, pairing.parcel).with_item_at(slot, pairing)

  flies(base, alone, slot) and every other in 0..plan.slots.size {
    if is_other_urgent(base, plan.slots[other], pairing.parcel) and flies(base, plan.slots, other) {
      flies(base, alone, other)
    }
  }
}

pub spec fn other_urgent(base: Base, plan: Plan, parcel: ParcelId) -> [Pairing?] {
  plan.slots.map(filled => if is_other_urgent(base, filled, parcel) { filled } else { none })
}

pub spec fn is_other_urgent(base: Base, filled: Pairing?, parcel: ParcelId) -> Bool {
  filled is some(pairing) and pairing.parcel != parcel and is_urgent(base, pairing.parcel)
}

// It's on time, or else this way is late too, and no sooner.
pub spec fn is_as_prompt(
  base: Base,
  plan: Plan,
  resort: LastResort,
  slot: Int,
  way: Pairing,
) -> Bool {
  is_on_time(base, plan, resort.slot, resort.pairing)
    or (not is_on_time(base, plan, slot, way)
      and delivery(base, resort.slot, resort.pairing) <= delivery(base, slot, way))
}

// The parcel would leave and arrive no later than planned.
pub spec fn is_on_time(base: Base, plan: Plan, slot: Int, pairing: Pairing) -> Bool {
  any planned in 0..plan.slots.size {
    plan.slots[planned] is some(was)
      and was.parcel == pairing.parcel
      and slot <= planned
      and delivery(base, slot, pairing) <= delivery(base, planned, was)
  }
}

// The parcel flies. Each other flight either goes back, or stays as it is and isn't newly held.
pub spec fn clears_the_way(base: Base, plan: Plan, resort: LastResort, after: Plan) -> Bool {
  opaque

  flies(base, after.slots, resort.slot) and every slot in 0..plan.slots.size {
    if plan.slots[slot] is some(was) and was.parcel != resort.pairing.parcel {
      resort.sent_back.has(was.parcel)
        or (after.slots[slot] == was
          and (flies(base, after.slots, slot) or not flies(base, plan.slots, slot)))
    }
  }
}

pub spec fn are_routine_flights(base: Base, plan: Plan, parcels: [ParcelId]) -> Bool {
  every id in parcels { not is_urgent(base, id) and not is_waiting(plan.slots, id) }
}

// Some routine parcel is ready that wasn't.
pub spec fn releases_routine(base: Base, plan: Plan, after: Plan) -> Bool {
  opaque

  any id: ParcelId {
    not is_urgent(base, id)
      and is_ready(base, after.slots, id)
      and not is_ready(base, plan.slots, id)
  }
}
