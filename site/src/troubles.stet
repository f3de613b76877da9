// What the dispatcher needs to be told: a trouble for each parcel that's held, or whose battery a
// short trip has taken, or that's urgent and could arrive sooner than an empty slot allows.
import ./rules/base { Base }
import ./rules/clashes { Clash }
import ./rules/clock
import ./rules/forecast { Flight, flight_in, flight_of, launched_flights }
import ./rules/offers { emergencies }
import ./rules/openings { soonest_delivery }
import ./rules/parcel { ParcelId }
import ./rules/plan { Plan }
import ./rules/ordinary_swaps { parcels_in_trouble }
import ./words

pub data Trouble {
  key parcel: ParcelId,
  is_urgent: Bool,
  title: Text,
  reason: Text,
  clashes: List<Text>,
}

// Urgent parcels are first. Otherwise they're in the order of launch, and then those with no slot.
pub fn troubles(base: Base, plan: Plan, flights: [Flight], clashes: [Clash]) -> List<Trouble> {
  var found = List<Trouble>()
  for id in parcels_in_trouble(flights, clashes) {
    found.push(describe(base, flights, clashes, id))
  }

  for id in emergencies(base, plan) {
    if not found.any(trouble => trouble.parcel == id) {
      found.push(describe_emergency(base, plan, flights, id))
    }
  }

  found.sorted_by(trouble => not trouble.is_urgent)
}

fn describe(base: Base, flights: [Flight], clashes: [Clash], id: ParcelId) -> Trouble {
  parcel = base.parcels[id]
  (title, reason) = match flight_of(flights, id) {
    some(held) =>
      ("{parcel.clinic} at {clock.text(held.launches_at)} is held", words.holds(base, held))
    none => ("{parcel.clinic} is waiting for a battery", "")
  }

  all_flights = launched_flights(base) + flights
  warnings = clashes
    .filter(clash => clash.long_parcel == id)
    .filter_map(clash => some(words.clash(base, try flight_in(all_flights, clash.slot), clash)))
  Trouble { parcel: id, is_urgent: parcel.is_urgent, title, reason, clashes: warnings }
}

fn describe_emergency(base: Base, plan: Plan, flights: [Flight], id: ParcelId) -> Trouble {
  reason = match soonest_delivery(base, plan, flights, id) {
    some(minute) => "No empty slot would get it there before {clock.text(minute)}."
    none => "No empty slot will work."
  }

  title = "{base.parcels[id].clinic} is waiting for a slot"
  Trouble { parcel: id, is_urgent: true, title, reason, clashes: [] }
}
