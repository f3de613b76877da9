import ./examples { base_with, pair, plan_with, routine }

const two_flights = Day {
  base: base_with([routine(10), routine(20)], [100, 90]),
  plan: plan_with([(0, pair(0, 0, 0)), (1, pair(1, 1, 1))]),
}

test "removing something empties just the slots that use it" {
  var day = two_flights
  match each(0..3) {
    0 => day.remove_parcel(ParcelId(0))
    1 => day.remove_aircraft(AircraftId(0))
    else => day.remove_battery(BatteryId(0))
  }

  expect day.plan == plan_with([(1, pair(1, 1, 1))])
}

test "a parcel that's added after a removal replaces no other" {
  var day = two_flights
  day.remove_parcel(ParcelId(0))
  day.save_parcel(none, routine(30))
  expect day.base.parcels.values() == [routine(20), routine(30)]
}

test "a saved day reads back, unless it names a missing battery or has a parcel twice" {
  saved = json.encode(two_flights)
  expect json.try_decode<Day>(saved) == two_flights
  expect json.try_decode<Day>(saved.replace(`"battery":1`, `"battery":5`)) is none
  expect json.try_decode<Day>(saved.replace(`"parcel":1`, `"parcel":0`)) is none
}

test "a battery that's still in the air at the next day's first launch isn't ready for it" {
  // With half an hour between slots, the last flight leaves at 06:30 and lands at 07:42.
  var day = Day {
    base: base_with([routine(60), routine(20)], [100]),
    plan: Plan(48).filling(47, pair(0, 0, 0)),
  }

  day.base.settings.slot_minutes = 30
  day.start_next()
  expect not forecast(day.base, day.plan.filling(0, pair(1, 1, 0)))[0].is_ready()
}

test "what's ready in the very minute that the next day starts stays in service" {
  // A 20 km trip ties up its aircraft for 34 minutes, and its battery for 55.
  var day = Day {
    base: base_with([routine(20)], [100], aircraft: 1),
    plan: Plan(24).filling(23, pair(0, 0, 0)),
  }

  minutes_over = each(0, 1)
  day.base.settings.slot_minutes = 60
  day.base.settings.cooling_minutes += 5 + minutes_over
  day.base.settings.turnaround_minutes += 26 + minutes_over
  day.start_next()
  expect day.base.batteries[BatteryId(0)].is_in_service == (minutes_over == 0)
  expect day.base.aircraft[AircraftId(0)].is_in_service == (minutes_over == 0)
}
