import ./aircraft { AircraftId }
import ./examples { base_with, pair, plan_with, routine, urgent }

test "waiting urgent parcels line up farthest first, past one that's out of range" {
  base = base_with([urgent(20), urgent(60), urgent(90), routine(10)], [100, 40, 40])
  expect line_up(base, plan_with([])) == plan_with([(0, pair(2, 1, 1)), (1, pair(1, 2, 2))])
}

test "a held urgent parcel keeps its slot if it can, but chooses after a waiting one" {
  held = plan_with([(1, pair(1, 1, 2))])
  expect line_up(base_with([urgent(20)], [100, 10]), held) == plan_with([(1, pair(1, 1, 1))])

  // The waiting parcel has the only fit battery until minute 475, and slot 4 is at 480.
  expect line_up(base_with([urgent(20), urgent(20)], [100, 10]), held)
    == plan_with([(0, pair(2, 1, 1)), (4, pair(1, 1, 1))])
}

test "held urgent parcels line up in the order of launch, however far they go" {
  base = base_with([urgent(30), urgent(20)], [100, 10])
  expect line_up(base, plan_with([(0, pair(2, 1, 2)), (1, pair(1, 2, 2))]))
    == plan_with([(0, pair(2, 1, 1)), (4, pair(1, 1, 1))])
}

test "a held urgent parcel gives up its slot if it would be late from there, and sooner from another" {
  var base = base_with([routine(10), urgent(70)], [100, 100], aircraft: 2)
  base.aircraft[AircraftId(2)].airspeed = 200

  // The slow aircraft would deliver from slot 1 at minute 477, and the fast one from slot 2 at 471.
  // Battery 1 is full again by then, and its wear has made it the weaker one.
  expect line_up(base, plan_with([(0, pair(1, 2, 1)), (1, pair(2, 2, 2))]))
    == plan_with([(0, pair(1, 2, 1)), (2, pair(2, 2, 1))])
}
