// The checks that every change proposed by the board has to pass.
import ./base { Base }
import ./forecast { Flight, forecast, is_on_ready_flight }
import ./openings { soonest_delivery }
import ./plan { Plan }

pub fn keeps_ready_flights(before: [Flight], after: [Flight]) -> Bool {
  before.all(flight => not flight.is_ready() or is_on_ready_flight(after, flight.pairing.parcel))
}

pub fn keeps_urgent_times(before: [Flight], after: [Flight]) -> Bool {
  before.all(
    was => not was.is_urgent or after.any(now => {
      now.pairing.parcel == was.pairing.parcel
        and now.launches_at <= was.launches_at
        and now.delivers_at <= was.delivers_at
    })
  )
}

// An urgent parcel that's waiting or held has no time to keep. But it's delayed all the same if
// another parcel takes the slot, the aircraft or the battery that would have got it there soonest.
pub fn keeps_urgent_chances(base: Base, before: Plan, after: Plan) -> Bool {
  (flights_before, flights_after) = (forecast(base, before), forecast(base, after))
  base.parcels.all((id, parcel) => {
    if not parcel.is_urgent or is_on_ready_flight(flights_after, id) { return true }
    was = soonest_delivery(base, before, flights_before, id) else return true
    soonest_delivery(base, after, flights_after, id) is some(now) and now <= was
  })
}
