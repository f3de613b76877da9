// What a parcel's card offers: an ordinary swap if one is found, and otherwise a last resort.
import ./autofill { waiting_parcels }
import ./base { Base }
import ./harm { is_stranded }
import ./last_resort { LastResort, has_sooner_way, last_resort }
import ./parcel { ParcelId }
import ./plan { Pairing, Plan }
import ./readiness { is_ready, is_urgent, is_waiting }
import ./safety { fills_no_closed_slot }
import ./ordinary_swaps { ordinary_swap }
import ./swaps { Swap }
import ./ways { is_way, would_help }
import ./yielding { has_no_urgent_offer }

pub type Offer = ordinary_swap(Swap) | last_resort(LastResort)

pub fn Offer.applied_to(self, plan: Plan) -> Plan {
  match self {
    :ordinary_swap(swap) => swap.applied_to(plan)
    :last_resort(resort) => resort.applied_to(plan)
  }
}

pub fn offer(base: Base, plan: Plan, parcel: ParcelId) -> Offer? {
  // An ordinary swap comes first, so what's claimed of each kind is true of what's shown.
  claim match result {
    some(:ordinary_swap(swap)) => ordinary_swap(base, plan, parcel) == swap
    some(:last_resort(resort)) =>
      ordinary_swap(base, plan, parcel) is none and last_resort(base, plan, parcel) == resort
    none => ordinary_swap(base, plan, parcel) is none
  }

  // So `has_no_urgent_offer`, which routine parcels wait for, is about what the cards show.
  claim if has_no_urgent_offer(base, plan) and is_stranded(base, plan, parcel) {
    result is none or readiness.has_left(base, parcel)
  }

  // No clinic loses a ready flight, except for a routine parcel that's said to go back.
  claim if result is some(offered) and offered.applied_to(plan) returns after {
    every id: ParcelId {
      if is_ready(base, plan.slots, id) and not is_ready(base, after.slots, id) {
        not is_urgent(base, id) and offered is :last_resort(resort) and resort.sent_back.has(id)
      }
    }
  }

  claim if result is some(offered) and offered.applied_to(plan) returns after {
    fills_no_closed_slot(base, plan, after)
  }

  // No urgent parcel is left held with no swap when there's a way for it to fly, or left waiting
  // with none when there's a sooner way.
  claim every slot: Int {
    every pairing: Pairing {
      if pairing.parcel == parcel
          and is_way(base, plan, slot, pairing)
          and would_help(base, plan, slot, pairing) {
        result is not none
      }
    }
  }

  if ordinary_swap(base, plan, parcel) is some(swap) { return Offer.ordinary_swap(swap) }
  Offer.last_resort(try last_resort(base, plan, parcel))
}

// The waiting urgent parcels that a last resort would deliver sooner than any empty slot could.
pub fn emergencies(base: Base, plan: Plan) -> List<ParcelId> {
  claim every slot: Int {
    every way: Pairing {
      if is_waiting(plan.slots, way.parcel)
          and is_way(base, plan, slot, way)
          and would_help(base, plan, slot, way) {
        result.has(way.parcel)
      }
    }
  }

  prove every slot: Int {
    every way: Pairing {
      if is_way(base, plan, slot, way) and would_help(base, plan, slot, way) {
        is_urgent(base, way.parcel) and not readiness.has_left(base, way.parcel)
      }
    }
  }

  waiting = waiting_parcels(base, plan)
  var found = List<ParcelId>()
  for done, id in waiting {
    invariant every slot: Int {
      every way: Pairing {
        if waiting[..done].has(way.parcel)
            and is_way(base, plan, slot, way)
            and would_help(base, plan, slot, way) {
          found.has(way.parcel)
        }
      }
    }

    if base.parcels[id].is_urgent and has_sooner_way(base, plan, id) { found.push(id) }
  }

  found
}
