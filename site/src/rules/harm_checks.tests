import ./aircraft { AircraftId }
import ./examples { base_with, pair, plan_with, routine, urgent }

test "taking the first slot from a waiting urgent parcel delays it, and taking the second doesn't" {
  base = base_with([urgent(20), routine(20)], [100, 100])
  expect not keeps_urgent_chances(base, plan_with([]), plan_with([(0, pair(2, 1, 1))]))
  expect keeps_urgent_chances(base, plan_with([]), plan_with([(1, pair(2, 1, 1))]))
}

test "taking the fast aircraft delays a waiting urgent parcel, though its first slot is still open" {
  var base = base_with([routine(10), urgent(70), routine(10)], [100, 100, 100], aircraft: 2)
  base.aircraft[AircraftId(2)].airspeed = 200
  before = plan_with([(0, pair(1, 2, 1))])

  // The urgent parcel arrives soonest from slot 2, and would have the fast aircraft until 502.
  expect not keeps_urgent_chances(base, before, before.filling(each(2, 5), pair(3, 2, 3)))
  expect keeps_urgent_chances(base, before, before.filling(6, pair(3, 2, 3)))
}
