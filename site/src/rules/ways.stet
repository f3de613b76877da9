// The ways in which a held urgent parcel could fly, if routine flights counted for nothing. None of
// this runs: the swaps that are offered are proved to miss none.
import ./base { Base }
import ./parcel { ParcelId }
import ./plan { Pairing, Plan }
import ./readiness { flies, is_ready, is_urgent, is_waiting }

pub spec fn is_held_urgent(base: Base, plan: Plan, parcel: ParcelId) -> Bool {
  is_urgent(base, parcel)
    and not is_waiting(plan.slots, parcel)
    and not is_ready(base, plan.slots, parcel)
}

// No other urgent parcel has the slot. With every routine flight off the board, the pairing would
// fly there, and so would each urgent flight that's ready now.
pub spec fn is_way(base: Base, plan: Plan, slot: Int, pairing: Pairing) -> Bool {
  opaque

  if not 0 <= slot < plan.slots.size { return false }
  if is_other_urgent(base, plan.slots[slot], pairing.parcel) { return false }
  alone = other_urgent(base, plan, pairing.parcel).with_item_at(slot, pairing)

  flies(base, alone, slot) and every other in 0..plan.slots.size {
    if is_other_urgent(base, plan.slots[other], pairing.parcel) and flies(base, plan.slots, other) {
      flies(base, alone, other)
    }
  }
}

pub spec fn other_urgent(base: Base, plan: Plan, parcel: ParcelId) -> [Pairing?] {
  plan.slots.map(filled => if is_other_urgent(base, filled, parcel) { filled } else { none })
}

pub spec fn is_other_urgent(base: Base, filled: Pairing?, parcel: ParcelId) -> Bool {
  filled is some(pairing) and pairing.parcel != parcel and is_urgent(base, pairing.parcel)
}
