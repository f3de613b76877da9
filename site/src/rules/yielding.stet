// What it means for routine parcels to yield to urgent ones. None of this runs: the checks in
// protection.stet are proved to meet it.
import ./base { Base }
import ./harm { has_new_routine_flight, is_stranded }
import ./last_resort { last_resort }
import ./line_up { line_up, lines_up_as_soon }
import ./ordinary_swaps { ordinary_swap_for_urgent }
import ./parcel { ParcelId }
import ./plan { Plan }
import ./readiness { could_deliver_by, has_left, is_overdue }

// A card that the change brought up could take what another urgent parcel needs, so there mustn't
// be one, unless none of them could have gone anyway.
pub spec fn yields_to_urgent(base: Base, plan: Plan, changed: Plan) -> Bool {
  opaque

  may_serve_routine(base, plan)
    and (has_no_urgent_offer(base, changed) or has_no_urgent_opening(base, plan))
    and lines_up_as_soon(base, line_up(base, plan), changed)
}

// While a flight is overdue, an urgent parcel's opening may rest on it. So one that could go gets
// its flight before any routine parcel can take what's on the ground.
pub spec fn may_serve_routine(base: Base, plan: Plan) -> Bool {
  is_none_overdue = every it in base.launches { not is_overdue(base, it) }
  has_no_urgent_offer(base, plan) and (is_none_overdue or has_no_urgent_opening(base, plan))
}

pub spec fn has_no_urgent_offer(base: Base, plan: Plan) -> Bool {
  every id: ParcelId {
    if is_stranded(base, plan, id) and not has_left(base, id) {
      ordinary_swap_for_urgent(base, plan, id) is none and last_resort(base, plan, id) is none
    }
  }
}

pub spec fn has_no_urgent_opening(base: Base, plan: Plan) -> Bool {
  every id: ParcelId {
    every minute: Int {
      not is_stranded(base, plan, id) or not could_deliver_by(base, plan.slots, id, minute)
    }
  }
}

pub spec fn puts_line_up_first(base: Base, plan: Plan, changed: Plan) -> Bool {
  not has_new_routine_flight(base, plan, changed)
    or lines_up_as_soon(base, line_up(base, plan), changed)
}
