// What a change would cost the urgent parcels that are waiting or held. Where the choice is the
// dispatcher's, she's told before she makes it.
import ./base { Base }
import ./forecast { Flight, forecast, is_on_ready_flight }
import ./harm { could_deliver_as_soon, is_stranded }
import ./openings { soonest_delivery }
import ./parcel { ParcelId }
import ./plan { Plan }
import ./readiness { could_deliver_by }
import ./safety { is_forecast }
import ./stranded { stranded_parcels }

// A parcel's soonest delivery, before and after. `now` is none if it couldn't go at all.
pub data Setback { key parcel: ParcelId, was: Int, now: Int? }

pub spec fn is_set_back(base: Base, before: Plan, after: Plan, parcel: ParcelId) -> Bool {
  is_stranded(base, before, parcel)
    and is_stranded(base, after, parcel)
    and not could_deliver_as_soon(base, before, after, parcel)
}

pub spec fn is_true_setback(base: Base, before: Plan, after: Plan, setback: Setback) -> Bool {
  is_set_back(base, before, after, setback.parcel)
    and is_soonest(base, before, setback.parcel, setback.was)
    and is_soonest(base, after, setback.parcel, setback.now)
}

spec fn is_soonest(base: Base, plan: Plan, parcel: ParcelId, soonest: Int?) -> Bool {
  every minute: Int {
    could_deliver_by(base, plan.slots, parcel, minute)
      == (soonest is some(first) and first <= minute)
  }
}

// Each is true, with the right times, and none is missed.
pub spec fn are_setbacks(base: Base, before: Plan, after: Plan, found: [Setback]) -> Bool {
  are_true = every setback in found { is_true_setback(base, before, after, setback) }
  are_true and every parcel: ParcelId {
    if is_set_back(base, before, after, parcel) {
      any it in found { it.parcel == parcel }
    }
  }
}

pub fn setbacks(base: Base, before: Plan, after: Plan) -> List<Setback> {
  claim are_setbacks(base, before, after, result)

  (flights_before, flights_after) = (forecast(base, before), forecast(base, after))
  var found = List<Setback>()
  stranded = stranded_parcels(base, flights_before)
  for done, id in stranded {
    invariant every setback in found { is_true_setback(base, before, after, setback) }
    invariant every tried in stranded[..done] {
      if is_set_back(base, before, after, tried) {
        any it in found { it.parcel == tried }
      }
    }

    if is_on_ready_flight(flights_after, id) { continue }
    was = soonest_delivery(base, before, flights_before, id) else continue
    now = soonest_delivery(base, after, flights_after, id)
    if now is some(minute) and minute <= was { continue }
    found.push(Setback { parcel: id, was, now })
  }

  found
}
