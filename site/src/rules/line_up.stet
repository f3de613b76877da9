// What the urgent parcels need between them. Taken one at a time, two of them can each count on the
// same battery, and a second battery then looks spare when it isn't.
import ./autofill { waiting_parcels }
import ./base { Base }
import ./forecast { Flight, forecast, is_on_ready_flight }
import ./openings { best_opening }
import ./parcel { ParcelId }
import ./plan { Plan }

// The plan, once each waiting urgent parcel and then each held one has taken an opening in turn.
pub fn line_up(base: Base, plan: Plan) -> Plan {
  held = forecast(base, plan).filter(it => not it.is_ready()).map(it => it.pairing.parcel)

  var lined_up = copy plan
  for parcel in waiting_parcels(base, plan) + held {
    if not base.parcels[parcel].is_urgent { continue }
    flight = own_or_first_opening(base, lined_up, parcel) else continue
    lined_up = lined_up.filling(flight.slot, flight.pairing)
  }

  lined_up
}

fn own_or_first_opening(base: Base, plan: Plan, parcel: ParcelId) -> Flight? {
  flights = forecast(base, plan)
  for slot in plan.slots_open_to(parcel).sorted_by(open => plan.slots[open] is none) {
    if best_opening(base, flights, slot, parcel) is some(flight) { return flight }
  }

  none
}

// `before` is the forecast of the line-up before the change. A parcel that the change makes ready
// has no more need of its place there.
pub fn keeps_line_up(base: Base, before: [Flight], changed: Plan) -> Bool {
  flights = forecast(base, changed)
  after = forecast(base, line_up(base, changed))
  before.all(was => {
    parcel = was.pairing.parcel
    if not was.is_urgent or not was.is_ready() or is_on_ready_flight(flights, parcel) {
      return true
    }

    after.any(
      now => now.pairing.parcel == parcel and now.is_ready() and now.delivers_at <= was.delivers_at
    )
  })
}
