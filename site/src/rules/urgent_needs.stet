// What a routine parcel's swap, or its place in an empty slot, has to leave the urgent parcels.
// Any change to the board can change what their cards offer, and following the cards for each
// change that's tried would be too slow. So routine parcels wait until those cards offer nothing.
import ./base { Base }
import ./forecast { Flight, forecast }
import ./harm { is_stranded }
import ./last_resort { last_resort }
import ./line_up { keeps_line_up, line_up, lines_up_as_soon }
import ./openings { soonest_delivery }
import ./overdue { fallbacks, can_fall_back }
import ./parcel { ParcelId }
import ./plan { Plan }
import ./readiness { could_deliver_by, has_left, is_overdue }
import ./safety { is_forecast }
import ./ordinary_swaps { ordinary_swap_for_urgent }
import ./stranded { stranded_parcels }
import ./swaps { Swap }

// A card that the change brought up could take what another urgent parcel needs, so there mustn't
// be one, unless none of them could have gone anyway.
pub spec fn yields_to_urgent(base: Base, plan: Plan, changed: Plan) -> Bool {
  opaque

  may_serve_routine(base, plan)
    and (has_no_urgent_offer(base, changed) or has_no_urgent_opening(base, plan))
    and lines_up_as_soon(base, line_up(base, plan), changed)
}

// While a flight is overdue, an urgent parcel's opening may rest on it. So one that could go gets
// its flight before any routine parcel can take what's on the ground.
spec fn may_serve_routine(base: Base, plan: Plan) -> Bool {
  is_none_overdue = every it in base.launches { not is_overdue(base, it) }
  has_no_urgent_offer(base, plan) and (is_none_overdue or has_no_urgent_opening(base, plan))
}

pub spec fn has_no_urgent_offer(base: Base, plan: Plan) -> Bool {
  every id: ParcelId {
    if is_stranded(base, plan, id) and not has_left(base, id) {
      ordinary_swap_for_urgent(base, plan, id) is none and last_resort(base, plan, id) is none
    }
  }
}

spec fn has_no_urgent_opening(base: Base, plan: Plan) -> Bool {
  every id: ParcelId {
    every minute: Int {
      not is_stranded(base, plan, id) or not could_deliver_by(base, plan.slots, id, minute)
    }
  }
}

// These are worked out once, since many changes are tried against them.
pub data UrgentNeeds {
  // An urgent parcel that every routine one has to wait for. If there's one, the rest isn't needed.
  comes_first: ParcelId? = none,
  has_opening: Bool = false,
  lined_up: List<Flight> = [],
  fallbacks: List<Swap> = [],
}

pub spec fn UrgentNeeds.are_those_of(self, base: Base, plan: Plan) -> Bool {
  @comes_first is not none
    or (may_serve_routine(base, plan)
      and (@has_opening or has_no_urgent_opening(base, plan))
      and is_forecast(base, line_up(base, plan), @lined_up))
}

pub fn urgent_needs(base: Base, plan: Plan) -> UrgentNeeds {
  claim result.are_those_of(base, plan)

  // With no urgent parcel waiting or held, no routine one waits.
  claim if result.comes_first is some(id) { is_stranded(base, plan, id) and not has_left(base, id) }

  if first_with_offer(base, plan) is some(id) { return UrgentNeeds { comes_first: id } }
  next = first_with_opening(base, plan)
  if next is not none and base.launches.any(it => it.is_overdue(base.now())) {
    return UrgentNeeds { comes_first: next }
  }

  UrgentNeeds {
    has_opening: next is not none,
    lined_up: forecast(base, line_up(base, plan)),
    fallbacks: fallbacks(base, plan),
  }
}

pub fn UrgentNeeds.allow(self, base: Base, changed: Plan) -> Bool {
  claim every plan: Plan {
    if result and @are_those_of(base, plan) { yields_to_urgent(base, plan, changed) }
  }

  @are_kept(base, changed) and not (@has_opening and first_with_offer(base, changed) is not none)
}

// This leaves out the search for new offers, which is too slow for every waiting parcel's estimate.
pub fn UrgentNeeds.are_kept(self, base: Base, changed: Plan) -> Bool {
  @comes_first is none
    and @fallbacks.all(it => can_fall_back(base, changed, it))
    and keeps_line_up(base, @lined_up, changed)
}

fn first_with_offer(base: Base, plan: Plan) -> ParcelId? {
  claim (result is none) == has_no_urgent_offer(base, plan)
  claim if result is some(id) { is_stranded(base, plan, id) and not has_left(base, id) }

  stranded_parcels(base, forecast(base, plan)).first_where(id => {
    ordinary_swap_for_urgent(base, plan, id) is not none or last_resort(base, plan, id) is not none
  })
}

fn first_with_opening(base: Base, plan: Plan) -> ParcelId? {
  claim if result is none { has_no_urgent_opening(base, plan) }
  claim if result is some(id) { is_stranded(base, plan, id) and not has_left(base, id) }

  flights = forecast(base, plan)
  stranded_parcels(base, flights)
    .first_where(id => soonest_delivery(base, plan, flights, id) is not none)
}
