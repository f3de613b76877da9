// Compares a plan with a change to it, in the ways that harm.stet defines.
import ./base { Base }
import ./forecast { Flight, forecast, is_on_ready_flight }
import ./harm {
  could_deliver_as_soon, could_deliver_sooner, has_new_routine_flight, is_harmless, is_stranded,
  holds_no_ready_parcel, takes_no_urgent_chance,
}
import ./openings { soonest_delivery }
import ./parcel { ParcelId }
import ./plan { Plan }
import ./readiness { is_ready }
import ./safety { is_forecast }
import ./stranded { stranded_parcels }

part proofs/harm_checks

pub fn does_no_harm(base: Base, plan: Plan, changed: Plan) -> Bool {
  // It refuses every change that does harm, and no other.
  claim result == is_harmless(base, plan, changed)

  (before, after) = (forecast(base, plan), forecast(base, changed))
  proof ready_flights_agree(base, plan, before, changed, after)
  proof urgent_times_agree(base, plan, before, changed, after)
  keeps_ready_flights(before, after)
    and keeps_urgent_times(before, after)
    and keeps_urgent_chances(base, plan, changed)
}

pub fn keeps_ready_flights(before: [Flight], after: [Flight]) -> Bool {
  before.all(flight => not flight.is_ready() or is_on_ready_flight(after, flight.pairing.parcel))
}

pub fn keeps_urgent_times(before: [Flight], after: [Flight]) -> Bool {
  before.all(
    was => not was.is_urgent or after.any(now => {
      now.pairing.parcel == was.pairing.parcel
        and now.launches_at <= was.launches_at
        and now.delivers_at <= was.delivers_at
    })
  )
}

pub fn launches_new_routine_flight(base: Base, plan: Plan, changed: Plan) -> Bool {
  claim result == has_new_routine_flight(base, plan, changed)

  before = forecast(base, plan)
  forecast(base, changed).any(now => {
    now.is_ready()
      and not now.is_urgent
      and not before.any(
        was => was.is_ready() and was.slot == now.slot and was.pairing == now.pairing
      )
  })
}

// An urgent parcel that's waiting or held has no time to keep. But it's delayed all the same if
// another parcel takes the slot, the aircraft or the battery that would have got it there soonest.
pub fn keeps_urgent_chances(base: Base, before: Plan, after: Plan) -> Bool {
  claim if holds_no_ready_parcel(base, before, after) {
    result == takes_no_urgent_chance(base, before, after)
  }

  (flights_before, flights_after) = (forecast(base, before), forecast(base, after))
  stranded = stranded_parcels(base, flights_after)
  for done, id in stranded {
    invariant every tried in stranded[..done] {
      if is_stranded(base, before, tried) { could_deliver_as_soon(base, before, after, tried) }
    }

    was = soonest_delivery(base, before, flights_before, id) else continue
    now = soonest_delivery(base, after, flights_after, id) else return false
    if now > was { return false }
  }

  true
}

pub fn brings_forward(base: Base, before: Plan, after: Plan, parcel: ParcelId) -> Bool {
  claim if not is_ready(base, before.slots, parcel) and not is_ready(base, after.slots, parcel) {
    result == could_deliver_sooner(base, before, after, parcel)
  }

  now = soonest_delivery(base, after, forecast(base, after), parcel) else return false
  was = soonest_delivery(base, before, forecast(base, before), parcel) else return true
  now < was
}
