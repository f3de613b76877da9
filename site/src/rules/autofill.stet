// Puts waiting parcels in empty slots.
import ./base { Base }
import ./fairness { keeps_urgent_chances }
import ./forecast { Flight, forecast }
import ./openings { best_opening }
import ./parcel { ParcelId }
import ./plan { Plan }

// The parcels that have no slot, in the order in which they get to choose one. Urgent ones are
// first, and then the farthest, for which the fewest batteries are fit.
pub fn waiting_parcels(base: Base, plan: Plan) -> List<ParcelId> {
  base.parcels.keys()
    .filter(id => plan.slot_of(id) is none)
    .sorted_by(id => (not base.parcels[id].is_urgent, -base.parcels[id].distance))
}

pub fn fill_empty_slots(base: Base, take plan: Plan) -> Plan {
  waiting = waiting_parcels(base, plan)
  var filled = plan
  for parcel in waiting {
    flight = first_opening(base, filled, parcel) else continue
    filled = filled.filling(flight.slot, flight.pairing)
  }

  filled
}

// A routine parcel passes over any opening that would delay an urgent one.
pub fn first_opening(base: Base, plan: Plan, parcel: ParcelId) -> Flight? {
  flights = forecast(base, plan)
  for slot in plan.slots_open_to(parcel) {
    flight = best_opening(base, flights, slot, parcel) else continue
    fuller = plan.filling(slot, flight.pairing)
    if flight.is_urgent or keeps_urgent_chances(base, plan, fuller) { return flight }
  }

  none
}
