import ./examples { base_with, pair, plan_with, routine }

fn holds(base: Base, filled: [(Int, Pairing)]) -> List<List<Hold>> {
  forecast(base, plan_with(filled)).map(flight => flight.holds)
}

test "a flight's times run from its launch to its battery being full again" {
  flight = forecast(base_with([routine(50)], [90]), plan_with([(2, pair(1, 1, 1))]))[0]
  expect flight.is_ready()
  expect (flight.capacity, flight.energy, flight.return_charge()) == (900, 530, 411)
  expect (flight.launches_at, flight.delivers_at, flight.lands_at) == (450, 480, 510)
  expect (flight.cooled_at, flight.full_again_at) == (525, 561)
}

test "landing with exactly the reserve isn't ready" {
  expect holds(base_with([routine(75)], [100]), [(0, pair(1, 1, 1))]) == [[]]
  var base = base_with([routine(75)], [100])
  base.settings.reserve = 22
  expect holds(base, [(0, pair(1, 1, 1))]) == [[:below_reserve]]
}

test "a battery flies again in the minute that it's full, and no sooner" {
  var base = base_with([routine(50), routine(10)], [100])
  filled = [(0, pair(1, 1, 1)), (8, pair(2, 2, 1))]
  base.settings.cooling_minutes = 24
  expect holds(base, filled) == [[], []]
  base.settings.cooling_minutes = 25
  expect holds(base, filled) == [[], [:battery_busy(541)]]
}

test "an aircraft flies again once it has been turned around" {
  var base = base_with([routine(50), routine(10)], [100, 100])
  filled = [(0, pair(1, 1, 1)), (5, pair(2, 1, 2))]
  base.settings.turnaround_minutes = 15
  expect holds(base, filled) == [[], []]
  base.settings.turnaround_minutes = 16
  expect holds(base, filled) == [[], [:aircraft_busy(496)]]
}

test "a battery that starts the day part full has to finish charging" {
  var base = base_with([routine(10)], [100])
  base.batteries[BatteryId(1)].opening_charge = 55
  expect holds(base, [(1, pair(1, 1, 1))]) == [[:battery_busy(450)]]
  expect holds(base, [(2, pair(1, 1, 1))]) == [[]]
}

test "the morning's wear can leave a battery just short for a later trip" {
  // The long trip takes 780 Wh, which is under 80% of 976 Wh and exactly 80% of 975 Wh.
  var base = base_with([routine(10), routine(75)], [100])
  base.batteries[BatteryId(1)].rated = 976
  expect holds(base, [(8, pair(2, 1, 1))]) == [[]]
  expect holds(base, [(0, pair(1, 1, 1)), (8, pair(2, 1, 1))]) == [[], [:below_reserve]]
}

test "a held flight ties up nothing" {
  base = base_with([routine(90), routine(10)], [100])
  expect holds(base, [(0, pair(1, 1, 1)), (1, pair(2, 1, 1))]) == [[:below_reserve], []]
}

test "a flight is ready at its limits, and every limit that it passes is named" {
  var base = base_with([routine(10)], [100])
  base.parcels[ParcelId(1)].weight = 2000
  base.parcels[ParcelId(1)].packed_at = 420
  base.wind.speed = 45
  expect holds(base, [(0, pair(1, 1, 1))]) == [[]]

  base.parcels[ParcelId(1)].weight = 2001
  base.parcels[ParcelId(1)].packed_at = 421
  base.wind.speed = 46
  base.batteries[BatteryId(1)].is_in_service = false
  base.aircraft[AircraftId(1)].is_in_service = false
  expect holds(base, [(0, pair(1, 1, 1))]) == [
    [:not_packed(421), :too_heavy, :too_windy, :battery_out_of_service, :aircraft_out_of_service],
  ]
}

test "on a night shift, a parcel that's packed after midnight isn't ready before it" {
  var base = base_with([routine(20)], [100])
  base.settings.first_launch = 21 * 60
  base.parcels[ParcelId(1)].packed_at = 24 * 60 + 15

  // Slot 13 is at 00:15.
  slot = each(0, 12, 13)
  expect forecast(base, plan_with([(slot, pair(1, 1, 1))]))[0].is_ready() == (slot == 13)
}
