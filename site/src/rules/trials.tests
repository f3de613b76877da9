// Slow, plain answers for the tests to compare with. Each comes from playing the day through for
// every choice.
import ./autofill { fill_empty_slots }
import ./base { Base }
import ./forecast { Flight, forecast }
import ./offers { offer }
import ./parcel { ParcelId }
import ./plan { Pairing, Plan }

pub fn ready_parcels(base: Base, plan: Plan) -> List<ParcelId> {
  forecast(base, plan).filter(it => it.is_ready()).map(it => it.pairing.parcel)
}

pub fn every_pairing(base: Base, parcel: ParcelId) -> List<Pairing> {
  base.aircraft.keys().flat_map(aircraft => {
    base.batteries.map((battery, _) => Pairing { parcel, aircraft, battery })
  })
}

// The parcel's soonest flight that moves and holds no other. On a tie, it's the first to leave.
pub fn first_to_arrive(base: Base, plan: Plan, parcel: ParcelId) -> Flight? {
  hoped_for = ready_parcels(base, plan) + [parcel]
  var found = List<Flight>()
  for slot, filled in plan.slots {
    if filled is some(other) and other.parcel != parcel { continue }
    for pairing in every_pairing(base, parcel) {
      fuller = plan.filling(slot, pairing)
      ready = ready_parcels(base, fuller)
      if hoped_for.all(id => ready.has(id)) {
        found.extend(forecast(base, fuller).filter(flight => flight.slot == slot))
      }
    }
  }

  found.min_by(flight => flight.delivers_at)
}

// Each urgent parcel that's waiting or held in both plans and loses by the change, with its
// soonest delivery before and after.
pub fn urgent_losses(base: Base, before: Plan, after: Plan) -> List<(ParcelId, Int, Int?)> {
  ready = ready_parcels(base, before) + ready_parcels(base, after)
  var losses = List<(ParcelId, Int, Int?)>()
  for id, parcel in base.parcels {
    if not parcel.is_urgent or ready.has(id) { continue }
    was = first_to_arrive(base, before, id)?.delivers_at else continue
    now = first_to_arrive(base, after, id)?.delivers_at
    if now is some(minute) and minute <= was { continue }
    losses.push((id, was, now))
  }

  losses
}

// When a parcel arrives if it's ready, and otherwise the soonest that it could.
pub fn arrival(base: Base, plan: Plan, parcel: ParcelId) -> Int? {
  own = forecast(base, plan).first_where(it => it.pairing.parcel == parcel and it.is_ready())
  if own is some(flight) { return flight.delivers_at }
  first_to_arrive(base, plan, parcel)?.delivers_at
}

// Each thing that the board would do for a routine parcel, as the plans without it and with it.
pub fn routine_changes(base: Base, plan: Plan) -> List<(Plan, Plan)> {
  filled = fill_empty_slots(base, plan)
  urgent_added =
    filled.without(it => not base.parcels[it.parcel].is_urgent and plan.slot_of(it.parcel) is none)
  var changes: List<(Plan, Plan)> = [(urgent_added, filled)]
  for id, parcel in base.parcels {
    if parcel.is_urgent or ready_parcels(base, plan).has(id) { continue }
    if offer(base, plan, id) is some(offered) { changes.push((plan, offered.applied_to(plan))) }
  }

  changes.filter(((before, after)) => before != after)
}
