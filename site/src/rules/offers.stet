// What a parcel's card offers: a harmless swap if one is found, and otherwise a last resort.
import ./base { Base }
import ./last_resort { LastResort, last_resort }
import ./parcel { ParcelId }
import ./plan { Pairing, Plan }
import ./suggestions { suggest }
import ./swaps { Swap }
import ./ways { is_held_urgent, is_way }

pub type Offer = swap(Swap) | last_resort(LastResort)

pub fn Offer.applied_to(self, plan: Plan) -> Plan {
  match self {
    :swap(swap) => swap.applied_to(plan)
    :last_resort(resort) => resort.applied_to(plan)
  }
}

pub fn offer(base: Base, plan: Plan, parcel: ParcelId) -> Offer? {
  // No urgent parcel is left held, with no swap, when there's a way for it to fly.
  claim every slot: Int {
    every pairing: Pairing {
      if is_held_urgent(base, plan, parcel)
          and pairing.parcel == parcel
          and is_way(base, plan, slot, pairing) {
        result is not none
      }
    }
  }

  if suggest(base, plan, parcel) is some(swap) { return Offer.swap(swap) }
  Offer.last_resort(try last_resort(base, plan, parcel))
}
