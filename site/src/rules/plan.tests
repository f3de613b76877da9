fn pairing(parcel: Int) -> Pairing {
  Pairing { parcel: ParcelId(parcel), aircraft: AircraftId(1), battery: BatteryId(1) }
}

// An empty slot is 0.
fn parcels_in(plan: Plan) -> List<Int> {
  plan.slots.map(filled => Int(filled?.parcel else ParcelId(0)))
}

test "a parcel that's put in a second slot leaves the first" {
  plan = Plan(3).filling(0, pairing(7)).filling(1, pairing(8)).filling(2, pairing(7))
  expect parcels_in(plan) == [0, 8, 7]
  expect plan.slot_of(ParcelId(7)) == 2 and plan.slot_of(ParcelId(9)) is none
}

test "slots are exchanged whether they're filled or empty" {
  plan = Plan(3).filling(0, pairing(7)).filling(1, pairing(8))
  expect parcels_in(plan.exchanging(0, 1)) == [8, 7, 0]
  expect parcels_in(plan.exchanging(0, 2)) == [0, 8, 7]
}

test "a plan can't be cut short of its last flight" {
  plan = Plan(3).filling(1, pairing(7))
  expect plan.resized(4).map(parcels_in) == [0, 7, 0, 0]
  expect plan.resized(2).map(parcels_in) == [0, 7]
  expect plan.resized(1) is none
}
