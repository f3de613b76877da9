// Puts waiting parcels in empty slots.
import ./base { Base }
import ./fairness { keeps_urgent_chances }
import ./forecast { Flight, flight_in, forecast }
import ./harm { is_harmless, only_adds_ready_flights }
import ./line_up { line_up, lines_up_as_soon }
import ./openings { best_opening }
import ./parcel { ParcelId }
import ./plan { Pairing, Plan }
import ./readiness { could_add, flies, is_urgent, is_waiting }
import ./suggestions { UrgentNeeds, is_unspoiled, urgent_needs, yields_to_urgent }

part proofs/autofill

// The parcels that have no slot, in the order in which they get to choose one. Urgent ones are
// first, and then the farthest, for which the fewest batteries are fit.
pub fn waiting_parcels(base: Base, plan: Plan) -> List<ParcelId> {
  claim every id in result { is_waiting(plan.slots, id) }
  claim has_no_repeats(result)

  base.parcels.keys()
    .filter(id => plan.slot_of(id) is none)
    .sorted_by(id => (not base.parcels[id].is_urgent, -base.parcels[id].distance))
}

pub fn fill_empty_slots(base: Base, take plan: Plan) -> Plan {
  claim only_adds_ready_flights(base, plan, result)

  waiting = waiting_parcels(base, plan)
  var filled = plan
  place(base, edit filled, waiting.filter(id => base.parcels[id].is_urgent), UrgentNeeds {})
  spec with_urgent = filled
  needs = urgent_needs(base, filled)
  place(base, edit filled, waiting.filter(id => not base.parcels[id].is_urgent), needs)
  filled
}

fn place(base: Base, edit plan: Plan, parcels: [ParcelId], needs: UrgentNeeds) {
  proved require has_no_repeats(parcels), every id in parcels { is_waiting(plan.slots, id) }
  claim only_adds_ready_flights(base, old plan, plan)
  claim every id: ParcelId {
    if is_waiting((old plan).slots, id) and not parcels.has(id) { is_waiting(plan.slots, id) }
  }

  for done, parcel in parcels {
    invariant only_adds_ready_flights(base, old plan, plan)
    invariant every id: ParcelId {
      if is_waiting((old plan).slots, id) and not parcels[..done].has(id) {
        is_waiting(plan.slots, id)
      }
    }

    prove is_waiting(plan.slots, parcel)
    flight = first_opening(base, plan, parcel, needs) else continue
    fuller = plan.filling(flight.slot, flight.pairing)
    proof adding_one(base, plan, fuller, flight.slot, flight.pairing)
    plan = fuller
  }
}

// A routine parcel passes over any opening that would delay an urgent one.
pub fn first_opening(base: Base, plan: Plan, parcel: ParcelId, needs: UrgentNeeds) -> Flight? {
  claim if is_waiting(plan.slots, parcel) and result is some(flight) {
    flight.pairing.parcel == parcel and could_fill(base, plan, flight.slot, flight.pairing)
  }

  flights = forecast(base, plan)
  for slot in plan.slots_open_to(parcel) {
    proof if is_waiting(plan.slots, parcel) { openings.openings_agree(base, plan, flights, slot) }
    flight = best_opening(base, flights, slot, parcel) else continue
    if flight.is_urgent { return flight }

    // An urgent parcel is lined up for this slot, so there's no need to run the slow checks.
    if flight_in(needs.lined_up, slot)?.is_urgent == true { continue }
    fuller = plan.filling(slot, flight.pairing)
    if not keeps_urgent_chances(base, plan, fuller) { continue }
    if needs.are_kept(base, plan, fuller) { return flight }
  }

  none
}
