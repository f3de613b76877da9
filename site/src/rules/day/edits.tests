import ../examples { pair, plan_with, routine }
import ./stages { launched_day, two_flights }

test "removing something empties just the slots that use it" {
  var day = two_flights
  match each(0..3) {
    0 => day.remove_parcel(ParcelId(1))
    1 => day.remove_aircraft(AircraftId(1))
    else => day.remove_battery(BatteryId(1))
  }

  expect day.plan == plan_with([(1, pair(2, 2, 2))])
}

test "a parcel that's added after a removal replaces no other" {
  var day = two_flights
  day.remove_parcel(ParcelId(1))
  day.save_parcel(none, routine(30))
  expect day.base.parcels.values() == [routine(20), routine(30)]
}

test "a battery that's added after a removal has no reading" {
  var day = two_flights
  day.record_reading(BatteryId(2), 0)
  day.remove_battery(BatteryId(2))
  day.save_battery(none, Battery { name: "New", rated: 1000, health: 100 })
  expect charging.full_at(day.base, BatteryId(2)) == 420
}

test "a launched flight keeps its figures through any edit, and still ties up its battery" {
  var day = launched_day()
  day.base.wind.speed = 60
  day.base.parcels[ParcelId(1)].distance = 5
  day.base.aircraft[AircraftId(1)].is_in_service = false
  day.base.batteries[BatteryId(1)].health = 50
  day.empty_slots()
  expect launched_flights(day.base) == launched_flights(launched_day().base)
  expect assess(day.base, [], 7, pair(2, 2, 1)).holds.has(:battery_busy(531))
  expect assess(day.base, [], 4, pair(2, 1, 2)).holds.has(:aircraft_busy(490))
  expect assess(day.base, [], 8, pair(2, 2, 1)).capacity == 499
}

test "a launched flight's parts and slot stay, and Now can't go back before it" {
  var day = launched_day()
  expect day.remove_parcel(ParcelId(1)) fails Refusal.has_flown(_)
  expect day.remove_aircraft(AircraftId(1)) fails Refusal.has_flown(_)
  expect day.remove_battery(BatteryId(1)) fails Refusal.has_flown(_)
  expect day.fill_slot(0, pair(2, 2, 2)) fails Refusal.closed_slot(0)
  expect day.move_flight(8, 0) fails Refusal.closed_slot(0)
  expect day.set_now(419) fails Refusal.before_record(420)
  expect day.change_settings(Settings { first_launch: 450 }, 16) fails Refusal.slot_times_fixed
  expect day.change_settings(Settings { slot_minutes: 10 }, 16) fails Refusal.slot_times_fixed
  expect day == launched_day()

  day.fill_slot(8, pair(2, 2, 2))
  day.launch(8, pair(2, 2, 2))
  expect day.change_settings(Settings {}, 8) fails Refusal.too_few_slots(9)
  day.change_settings(Settings { reserve: 30 }, 9)
}

test "a battery that's marked as worn out after it has flown holds its next flight" {
  var day = launched_day()
  day.base.batteries[BatteryId(1)] = Battery { name: "B1", rated: 100, health: 1 }
  next = forecast(day.base, day.plan)[0]
  expect next.capacity == 0 and next.return_charge() < 0 and not next.is_ready()
}
