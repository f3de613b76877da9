import ./aircraft { AircraftId }
import ./examples { base_with, crowded_morning, pair, routine, urgent }
import ./trials { every_pairing }

fn ready_slots(base: Base, plan: Plan) -> List<Int> {
  forecast.forecast(base, plan).filter(flight => flight.is_ready()).map(flight => flight.slot)
}

test "the openings are just the pairings that add a ready flight and hold no other" {
  (base, plan) = crowded_morning(u32(each(0..40)))
  parcel = ParcelId(9)
  flights = forecast.forecast(base, plan)
  for slot in plan.slots_open_to(parcel) {
    offered = openings(base, flights, slot, parcel).map(flight => flight.pairing)
    hoped_for = (ready_slots(base, plan) + [slot]).sorted()
    for pairing in every_pairing(base, parcel) {
      expect offered.has(pairing) == (ready_slots(base, plan.filling(slot, pairing)) == hoped_for)
    }
  }
}

test "a short trip isn't offered a battery that its wear would spoil for a later flight" {
  var base = base_with([routine(10), routine(75)], [100])
  base.batteries[battery.BatteryId(1)].rated = 976
  flights = forecast.forecast(base, Plan(9).filling(8, pair(2, 1, 1)))
  expect openings(base, flights, 0, ParcelId(1)) == []
}

test "the best opening has the weakest battery that will do, and is the fastest if it's urgent" {
  var base = base_with([routine(40), urgent(40)], [100, 60, 30])
  base.aircraft[AircraftId(1)].max_load = 4000
  base.aircraft[AircraftId(3)].airspeed = 120
  expect best_opening(base, [], 0, ParcelId(1))?.pairing == pair(1, 2, 2)
  expect best_opening(base, [], 0, ParcelId(2))?.pairing == pair(2, 3, 2)
  expect soonest_delivery(base, Plan(4), [], ParcelId(2)) == 440
}

test "the soonest delivery can be from a later slot, on a faster aircraft" {
  var base = base_with([routine(10), urgent(70)], [100, 100], aircraft: 2)
  base.aircraft[AircraftId(2)].airspeed = 200
  plan = Plan(4).filling(0, pair(1, 2, 1))

  // The fast aircraft is turned around at minute 436, just too late for slot 1. From there the slow
  // one would deliver at 435 + 42, and from slot 2 the fast one delivers at 450 + 21.
  expect soonest_delivery(base, plan, forecast.forecast(base, plan), ParcelId(2)) == 471
}
