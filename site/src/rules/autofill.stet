// Puts waiting parcels in empty slots, and estimates when each could arrive.
import ./base { Base }
import ./forecast { Flight, forecast }
import ./harm { is_harmless, holds_no_ready_parcel, only_adds_ready_flights }
import ./openings { arrives_first, best_opening, soonest_opening }
import ./parcel { ParcelId }
import ./plan { Pairing, Plan }
import ./protection { passes_as_estimate, passes_as_filling }
import ./readiness { could_add, flies, has_left, is_urgent, is_waiting }
import ./safety { fills_no_closed_slot }
import ./urgent_needs { RoutineTurn, UrgentNeeds, routine_turn }
import ./yielding { yields_to_urgent }

part proofs/autofill

// The parcels that have no slot and haven't left, in the order in which they get to choose one.
// Urgent ones are first, and then the farthest, for which the fewest batteries are fit.
pub fn waiting_parcels(base: Base, plan: Plan) -> List<ParcelId> {
  claim every id in result { is_waiting(plan.slots, id) and not has_left(base, id) }
  claim every id, _ in base.parcels {
    if is_waiting(plan.slots, id) and not has_left(base, id) { result.has(id) }
  }

  claim has_no_repeats(result)

  base.parcels.keys()
    .filter(id => plan.slot_of(id) is none and not base.has_launched(id))
    .sorted_by(id => (not base.parcels[id].is_urgent, -base.parcels[id].distance))
}

pub fn fill_empty_slots(base: Base, plan: Plan) -> Plan {
  claim only_adds_ready_flights(base, plan, result)
  claim fills_no_closed_slot(base, plan, result)

  // The urgent parcels choose first, and the routine ones then cost them nothing.
  spec urgent_first = with_urgent_placed(base, plan)
  claim is_harmless(base, urgent_first, result)
  claim result == urgent_first or yields_to_urgent(base, urgent_first, result)

  with_routine_placed(base, with_urgent_placed(base, plan))
}

fn with_urgent_placed(base: Base, plan: Plan) -> Plan {
  claim only_adds_ready_flights(base, plan, result)
  claim every id: ParcelId {
    if is_waiting(plan.slots, id) and not is_urgent(base, id) { is_waiting(result.slots, id) }
  }

  // One is left waiting only if no empty slot, aircraft and battery would do for it.
  claim every id: ParcelId {
    if is_urgent(base, id) and is_waiting(result.slots, id) { has_no_opening(base, result, id) }
  }

  waiting = waiting_parcels(base, plan)
  var filled = copy plan
  for done, parcel in waiting {
    invariant every id: ParcelId {
      if is_urgent(base, id) and waiting[..done].has(id) {
        not is_waiting(filled.slots, id) or has_no_opening(base, filled, id)
      } else {
        is_waiting(filled.slots, id) == is_waiting(plan.slots, id)
      }
    }

    if not base.parcels[parcel].is_urgent { continue }
    flight = urgent_opening(base, filled, parcel) else continue
    fuller = filled.filling(flight.slot, flight.pairing)
    proof adding_one(base, filled, fuller, flight.slot, flight.pairing)
    filled = fuller
  }

  filled
}

fn with_routine_placed(base: Base, plan: Plan) -> Plan {
  claim only_adds_ready_flights(base, plan, result)
  claim is_harmless(base, plan, result)
  claim result == plan or yields_to_urgent(base, plan, result)

  :go_ahead(needs) = routine_turn(base, plan) else return plan
  waiting = waiting_parcels(base, plan)
  var filled = copy plan
  for done, parcel in waiting {
    // Each opening is checked against the plan so far, and harmless steps add up to no harm.
    invariant only_adds_ready_flights(base, plan, filled) and is_harmless(base, plan, filled)
    invariant every id in waiting[done..] { is_waiting(filled.slots, id) }

    if base.parcels[parcel].is_urgent { continue }
    flight = routine_opening(base, filled, needs, parcel) else continue
    if not passes_as_filling(base, filled, needs, flight) { continue }
    fuller = filled.filling(flight.slot, flight.pairing)
    proof adding_one(base, filled, fuller, flight.slot, flight.pairing)
    filled = fuller
  }

  filled
}

// The flight that a waiting parcel would get if it chose now, for "Could arrive by".
pub fn estimate(base: Base, plan: Plan, turn: RoutineTurn, parcel: ParcelId) -> Flight? {
  // So what's claimed of each kind of opening is true of what's shown.
  claim if is_urgent(base, parcel) { result == urgent_opening(base, plan, parcel) }
  claim if not is_urgent(base, parcel) and result is not none {
    turn is :go_ahead(needs) and result == routine_opening(base, plan, needs, parcel)
  }

  if base.parcels[parcel].is_urgent { return urgent_opening(base, plan, parcel) }
  :go_ahead(needs) = turn else return none
  routine_opening(base, plan, needs, parcel)
}

// The opening that arrives first.
fn urgent_opening(base: Base, plan: Plan, parcel: ParcelId) -> Flight? {
  claim if is_waiting(plan.slots, parcel) and result is some(flight) {
    flight.pairing.parcel == parcel
      and could_fill(base, plan, flight.slot, flight.pairing)
      and arrives_first(base, plan, flight)
  }

  claim if is_waiting(plan.slots, parcel) and result is none { has_no_opening(base, plan, parcel) }

  soonest_opening(base, plan, forecast(base, plan), parcel)
}

// The opening that leaves first, passing over any that would delay an urgent parcel.
fn routine_opening(base: Base, plan: Plan, needs: UrgentNeeds, parcel: ParcelId) -> Flight? {
  claim if is_waiting(plan.slots, parcel) and result is some(flight) {
    flight.pairing.parcel == parcel
      and could_fill(base, plan, flight.slot, flight.pairing)
      and is_harmless(base, plan, plan.filling(flight.slot, flight.pairing))
  }

  claim if result is some(flight) { passes_as_estimate(base, plan, needs, flight) }

  flights = forecast(base, plan)
  for slot in plan.slots_open_to(parcel) {
    proof if is_waiting(plan.slots, parcel) { openings.openings_agree(base, plan, flights, slot) }
    flight = best_opening(base, flights, slot, parcel) else continue
    proof if is_waiting(plan.slots, parcel) {
      adding_one(base, plan, plan.filling(slot, flight.pairing), slot, flight.pairing)
    }

    if passes_as_estimate(base, plan, needs, flight) { return flight }
  }

  none
}
