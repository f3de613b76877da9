import ./day { Day }
import ./examples { base_with, pair, plan_with, routine, urgent }

test "an urgent parcel is stranded if it's held or waiting, and not if it's ready or has left" {
  parcels = [urgent(10), urgent(10), urgent(90), routine(90), urgent(10), routine(10)]
  flights = [(0, pair(1, 1, 1)), (1, pair(2, 2, 2)), (2, pair(3, 3, 1)), (3, pair(4, 3, 1))]
  var day = Day { base: base_with(parcels, [100, 100]), plan: plan_with(flights) }
  day.launch(0, pair(1, 1, 1))
  expect stranded_parcels(day.base, forecast.forecast(day.base, day.plan))
    == [ParcelId(3), ParcelId(5)]
}
