// What the dispatcher needs to be told: a trouble for each parcel that's held, or whose battery a
// short trip has taken.
import ./rules/base { Base }
import ./rules/clashes { Clash }
import ./rules/clock
import ./rules/forecast { Flight, flight_in, flight_of, launched_flights }
import ./rules/parcel { ParcelId }
import ./rules/suggestions { parcels_in_trouble }
import ./words

pub data Trouble {
  key parcel: ParcelId,
  is_urgent: Bool,
  title: Text,
  holds: Text,
  clashes: List<Text>,
}

// Urgent parcels are first. Otherwise they're in the order of launch, and then those with no slot.
pub fn troubles(base: Base, flights: [Flight], clashes: [Clash]) -> List<Trouble> {
  var found = List<Trouble>()
  for id in parcels_in_trouble(flights, clashes) {
    found.push(describe(base, flights, clashes, id))
  }

  found.sorted_by(trouble => not trouble.is_urgent)
}

fn describe(base: Base, flights: [Flight], clashes: [Clash], id: ParcelId) -> Trouble {
  parcel = base.parcels[id]
  (title, holds) = match flight_of(flights, id) {
    some(held) =>
      ("{parcel.clinic} at {clock.text(held.launches_at)} is held", words.holds(base, held))
    none => ("{parcel.clinic} is waiting for a battery", "")
  }

  all_flights = launched_flights(base) + flights
  warnings = clashes
    .filter(clash => clash.long_parcel == id)
    .filter_map(clash => some(words.clash(base, try flight_in(all_flights, clash.slot), clash)))
  Trouble { parcel: id, is_urgent: parcel.is_urgent, title, holds, clashes: warnings }
}
