// Whether it's the routine parcels' turn, and if so what they have to leave the urgent ones. This
// is worked out once, since protection.stet tries many changes against it.
import ./base { Base }
import ./forecast { Flight, forecast }
import ./harm { is_stranded }
import ./last_resort { last_resort }
import ./line_up { line_up }
import ./openings { soonest_delivery }
import ./ordinary_swaps { ordinary_swap_for_urgent }
import ./overdue { fallbacks }
import ./parcel { ParcelId }
import ./plan { Plan }
import ./readiness { has_left }
import ./safety { is_forecast }
import ./stranded { stranded_parcels }
import ./swaps { Swap }
import ./yielding { has_no_urgent_offer, has_no_urgent_opening, may_serve_routine }

// Routine parcels all wait for one urgent parcel, or they go ahead and leave what's needed.
pub type RoutineTurn = wait_for(ParcelId) | go_ahead(UrgentNeeds)

pub data UrgentNeeds {
  // Some stranded parcel could go, with no other flight moved.
  has_opening: Bool,
  // The forecast of the line-up.
  lined_up: List<Flight>,
  // How the urgent flights that count on something overdue could do without it.
  fallbacks: List<Swap>,
}

pub spec fn UrgentNeeds.are_those_of(self, base: Base, plan: Plan) -> Bool {
  may_serve_routine(base, plan)
    and (@has_opening or has_no_urgent_opening(base, plan))
    and is_forecast(base, line_up(base, plan), @lined_up)
}

// Any change to the board can change what the urgent parcels' cards offer, and following the cards
// for each change that's tried would be too slow. So routine parcels wait until those offer
// nothing.
pub fn routine_turn(base: Base, plan: Plan) -> RoutineTurn {
  claim if result is :go_ahead(needs) { needs.are_those_of(base, plan) }

  // With no urgent parcel waiting or held, no routine one waits.
  claim if result is :wait_for(id) { is_stranded(base, plan, id) and not has_left(base, id) }

  if first_with_offer(base, plan) is some(id) { return :wait_for(id) }
  next = first_with_opening(base, plan)
  if next is some(id) and base.launches.any(it => it.is_overdue(base.now())) {
    return :wait_for(id)
  }

  :go_ahead(UrgentNeeds {
    has_opening: next is not none,
    lined_up: forecast(base, line_up(base, plan)),
    fallbacks: fallbacks(base, plan),
  })
}

pub fn first_with_offer(base: Base, plan: Plan) -> ParcelId? {
  claim (result is none) == has_no_urgent_offer(base, plan)
  claim if result is some(id) { is_stranded(base, plan, id) and not has_left(base, id) }

  stranded_parcels(base, forecast(base, plan)).first_where(id => {
    ordinary_swap_for_urgent(base, plan, id) is not none or last_resort(base, plan, id) is not none
  })
}

fn first_with_opening(base: Base, plan: Plan) -> ParcelId? {
  claim if result is none { has_no_urgent_opening(base, plan) }
  claim if result is some(id) { is_stranded(base, plan, id) and not has_left(base, id) }

  flights = forecast(base, plan)
  stranded_parcels(base, flights)
    .first_where(id => soonest_delivery(base, plan, flights, id) is not none)
}
