// Keeps a routine parcel from leaving an urgent flight to count on an overdue one. The board's
// figures take that to land at Now, but nobody knows when it will.
import ./base { Base }
import ./harm_checks { keeps_ready_flights }
import ./forecast { Flight, forecast }
import ./openings { openings, strength }
import ./plan { Plan }
import ./readiness { is_aircraft_overdue, is_battery_overdue, is_urgent }
import ./swaps { Change, Swap }

// An urgent parcel has an overdue aircraft or battery only if it had that one before.
pub spec fn gives_urgent_nothing_overdue(base: Base, before: Plan, after: Plan) -> Bool {
  opaque

  every filled in after.slots {
    if filled is some(now) and is_urgent(base, now.parcel) {
      any was in before.slots {
        was?.parcel == now.parcel
          and (was?.aircraft == now.aircraft or not is_aircraft_overdue(base, now.aircraft))
          and (was?.battery == now.battery or not is_battery_overdue(base, now.battery))
      }
    }
  }
}

pub fn keeps_urgent_off_overdue(base: Base, before: Plan, after: Plan) -> Bool {
  claim if result { gives_urgent_nothing_overdue(base, before, after) }

  for filled in after.slots {
    now = filled else continue
    if not base.parcels[now.parcel].is_urgent { continue }
    was = before.slots[before.slot_of(now.parcel) else return false] else return false
    if was.aircraft != now.aircraft and base.is_aircraft_overdue(now.aircraft) { return false }
    if was.battery != now.battery and base.is_battery_overdue(now.battery) { return false }
  }

  true
}

// How the ready urgent flights that have something overdue could arrive as soon with less of it:
// all of them in turn, and then each alone. They're never offered, but are kept possible.
pub fn fallbacks(base: Base, plan: Plan) -> List<Swap> {
  var in_turn = Swap { changes: [] }, alone = List<Swap>()
  for flight in forecast(base, plan) {
    if not flight.is_urgent or not flight.is_ready() { continue }
    alone.push(Swap { changes: [fallback(base, plan, flight) else continue] })
    in_turn.changes.push(fallback(base, in_turn.applied_to(plan), flight) else continue)
  }

  if alone.size > 1 { alone.insert(0, in_turn) }
  alone
}

fn fallback(base: Base, plan: Plan, planned: Flight) -> Change? {
  parcel = planned.pairing.parcel
  var best: Change? = none, fewest = base.overdue_parts(planned.pairing)
  if fewest == 0 { return none }
  others = forecast(base, plan).filter(it => it.pairing.parcel != parcel)
  for slot in reverse plan.slots_open_to(parcel) {
    if base.settings.launch_time(slot) >= planned.delivers_at { continue }

    // A routine parcel is given the weakest that will do, so the strongest are least in its way.
    for way in reverse openings(base, others, slot, parcel).sorted_by(it => strength(base, it)) {
      parts = base.overdue_parts(way.pairing)
      if way.delivers_at > planned.delivers_at or parts >= fewest { continue }
      change = Change { slot, pairing: way.pairing }
      if not can_fall_back(base, plan, Swap { changes: [change] }) { continue }
      if parts == 0 { return change }
      (best, fewest) = (change, parts)
    }
  }

  best
}

// The fallback would take no other parcel's slot, and every ready flight would stay ready.
pub fn can_fall_back(base: Base, plan: Plan, wanted: Swap) -> Bool {
  changed = wanted.applied_to(plan)
  plan.slots.count(it => it is none) == changed.slots.count(it => it is none)
    and keeps_ready_flights(forecast(base, plan), forecast(base, changed))
}
