// Puts waiting parcels in empty slots.
import ./base { Base }
import ./fairness { keeps_urgent_chances }
import ./forecast { Flight, flight_in, forecast }
import ./openings { best_opening }
import ./parcel { ParcelId }
import ./plan { Plan }
import ./suggestions { UrgentNeeds, urgent_needs }

// The parcels that have no slot, in the order in which they get to choose one. Urgent ones are
// first, and then the farthest, for which the fewest batteries are fit.
pub fn waiting_parcels(base: Base, plan: Plan) -> List<ParcelId> {
  base.parcels.keys()
    .filter(id => plan.slot_of(id) is none)
    .sorted_by(id => (not base.parcels[id].is_urgent, -base.parcels[id].distance))
}

pub fn fill_empty_slots(base: Base, take plan: Plan) -> Plan {
  waiting = waiting_parcels(base, plan)
  var filled = plan
  place(base, edit filled, waiting.filter(id => base.parcels[id].is_urgent), UrgentNeeds {})
  needs = urgent_needs(base, filled)
  place(base, edit filled, waiting.filter(id => not base.parcels[id].is_urgent), needs)
  filled
}

fn place(base: Base, edit plan: Plan, parcels: [ParcelId], needs: UrgentNeeds) {
  for parcel in parcels {
    flight = first_opening(base, plan, parcel, needs) else continue
    plan = plan.filling(flight.slot, flight.pairing)
  }
}

// A routine parcel passes over any opening that would delay an urgent one.
pub fn first_opening(base: Base, plan: Plan, parcel: ParcelId, needs: UrgentNeeds) -> Flight? {
  flights = forecast(base, plan)
  for slot in plan.slots_open_to(parcel) {
    flight = best_opening(base, flights, slot, parcel) else continue
    if flight.is_urgent { return flight }

    // An urgent parcel is lined up for this slot, so there's no need to run the slow checks.
    if flight_in(needs.lined_up, slot)?.is_urgent == true { continue }
    fuller = plan.filling(slot, flight.pairing)
    if not keeps_urgent_chances(base, plan, fuller) { continue }
    if needs.are_kept(base, plan, fuller) { return flight }
  }

  none
}
