// What the urgent parcels need between them. Taken one at a time, two of them can each count on the
// same battery, and a second battery then looks spare when it isn't.
import ./base { Base }
import ./forecast { Flight, flight_of, forecast, is_on_ready_flight }
import ./harm { is_stranded }
import ./openings { best_opening, soonest_opening }
import ./parcel { ParcelId }
import ./plan { Plan }
import ./readiness { delivery, flies, is_ready }
import ./safety { is_forecast }
import ./stranded { stranded_parcels }

part proofs/line_up

// The plan, once each waiting urgent parcel and then each held one has taken an opening in turn.
pub fn line_up(base: Base, plan: Plan) -> Plan {
  stranded = stranded_parcels(base, forecast(base, plan))
  var lined_up = copy plan
  for parcel in stranded.sorted_by(id => place_in_line(base, plan, id)) {
    flight = own_or_soonest_opening(base, lined_up, parcel) else continue
    lined_up = lined_up.filling(flight.slot, flight.pairing)
  }

  lined_up
}

// The waiting parcels go farthest first, as in filling, and then the held ones in order of launch.
fn place_in_line(base: Base, plan: Plan, parcel: ParcelId) -> (Bool, Int) {
  slot = plan.slot_of(parcel) else return (false, -base.parcels[parcel].distance)
  (true, slot)
}

// A held parcel keeps its slot if it can arrive on time from there, as its swap would have it.
fn own_or_soonest_opening(base: Base, plan: Plan, parcel: ParcelId) -> Flight? {
  flights = forecast(base, plan)
  if flight_of(flights, parcel) is some(planned)
      and best_opening(base, flights, planned.slot, parcel) is some(flight)
      and flight.delivers_at <= planned.delivers_at {
    return flight
  }

  soonest_opening(base, plan, flights, parcel)
}

// Each urgent parcel that would fly in the old line-up arrives no later in the changed plan's. One
// that's ready after the change has no more need of its place.
pub spec fn lines_up_as_soon(base: Base, lined_up: Plan, changed: Plan) -> Bool {
  opaque

  arrives_as_soon(base, lined_up, changed, line_up(base, changed))
}

// Each parcel that's stranded in `plan`, and flies in `before`, arrives no later in `after`.
pub spec fn arrives_as_soon(base: Base, before: Plan, plan: Plan, after: Plan) -> Bool {
  opaque

  every slot in 0..before.slots.size {
    if before.slots[slot] is some(was) and flies(base, before.slots, slot) {
      not is_stranded(base, plan, was.parcel)
        or delivers_by(base, after, was.parcel, delivery(base, slot, was))
    }
  }
}

spec fn delivers_by(base: Base, plan: Plan, parcel: ParcelId, minute: Int) -> Bool {
  opaque

  any slot in 0..plan.slots.size {
    plan.slots[slot] is some(pairing)
      and pairing.parcel == parcel
      and flies(base, plan.slots, slot)
      and delivery(base, slot, pairing) <= minute
  }
}

// `before` is the forecast of the line-up before the change.
pub fn keeps_line_up(base: Base, before: [Flight], changed: Plan) -> Bool {
  claim every lined_up: Plan {
    if is_forecast(base, lined_up, before) { result == lines_up_as_soon(base, lined_up, changed) }
  }

  flights = forecast(base, changed)
  relined = line_up(base, changed)
  after = forecast(base, relined)
  prove every lined_up: Plan {
    if is_forecast(base, lined_up, before) {
      keeps_arrivals(before, flights, after) == arrives_as_soon(base, lined_up, changed, relined)
    }
  } by {
    arrivals_agree(base, lined_up, before, changed, flights, relined, after)
  }

  keeps_arrivals(before, flights, after)
}

fn keeps_arrivals(before: [Flight], flights: [Flight], after: [Flight]) -> Bool {
  before.all(was => {
    not was.is_urgent
      or not was.is_ready()
      or is_on_ready_flight(flights, was.pairing.parcel)
      or arrives_by(after, was.pairing.parcel, was.delivers_at)
  })
}

fn arrives_by(flights: [Flight], parcel: ParcelId, minute: Int) -> Bool {
  flights.any(it => it.pairing.parcel == parcel and it.is_ready() and it.delivers_at <= minute)
}
