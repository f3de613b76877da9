import ./battery { BatteryId }
import ./day { Day }
import ./examples { base_with, pair, plan_with, routine }
import ./launches { Landing }
import ./plan { Pairing }

fn found(base: Base, filled: [(Int, Pairing)]) -> List<Clash> {
  planned = plan_with(filled)
  clashes(base, planned, forecast.forecast(base, planned))
}

// The 70 km trip takes 730 Wh, for which only battery 1 is fit. The 20 km trip ties its battery up
// for 55 minutes.
const one_good_battery = base_with([routine(20), routine(70)], [100, 60])
const long_parcel = ParcelId(2)

test "a short trip on the only battery fit for a later long one is a clash" {
  expect found(one_good_battery, [(0, pair(1, 1, 1)), (3, pair(2, 2, each(1, 2)))])
    == [Clash { slot: 0, long_parcel, wanted_at: 465 }]
}

test "it's no clash if the battery is full again in time" {
  expect found(one_good_battery, [(0, pair(1, 1, 1)), (4, pair(2, 2, each(1, 2)))]) == []
}

test "it's no clash if the long trip is the earlier one" {
  expect found(one_good_battery, [(1, pair(1, 1, 1)), (0, pair(2, 2, each(1, 2)))]) == []
}

test "it's no clash if the short trip's battery wouldn't do for the long one" {
  base = base_with([routine(20), routine(70)], [60])
  expect found(base, [(0, pair(1, 1, 1)), (1, pair(2, 2, 1))]) == []
}

test "it's no clash if the trips are the same length" {
  base = base_with([routine(70), routine(70)], [100])
  expect found(base, [(0, pair(1, 1, 1)), (1, pair(2, 2, 1))]) == []
}

test "a second fit battery ends the clash only if it's full and in service" {
  var base = base_with([routine(20), routine(70)], [100, 95])
  filled = [(0, pair(1, 1, 1)), (1, pair(2, 2, 1))]
  expect found(base, filled) == []
  if each(true, false) {
    base.batteries[BatteryId(2)].is_in_service = false
  } else {
    base.batteries[BatteryId(2)].opening_charge = 10
  }

  expect found(base, filled).size == 1
}

test "a long parcel that has no slot counts from when it could leave" {
  var base = one_good_battery
  filled = [(0, pair(1, 1, 1))]
  expect found(base, filled) == [Clash { slot: 0, long_parcel, wanted_at: 435 }]
  base.parcels[long_parcel].packed_at = 465
  expect found(base, filled) == [Clash { slot: 0, long_parcel, wanted_at: 465 }]
  base.parcels[long_parcel].packed_at = 466
  expect found(base, filled) == []
}

test "a waiting parcel wants no battery until it has an empty slot and a free aircraft" {
  parcels = [routine(20), routine(70), routine(10)]
  expect found(base_with(parcels, [100, 60]), [(0, pair(1, 1, 1)), (1, pair(3, 2, 2))])
    == [Clash { slot: 0, long_parcel, wanted_at: 450 }]

  // The only aircraft is turned around by minute 454.
  expect found(base_with(parcels, [100, 60], aircraft: 1), [(0, pair(1, 1, 1))])
    == [Clash { slot: 0, long_parcel, wanted_at: 465 }]
  expect found(one_good_battery, [(15, pair(1, 1, 1))]) == []
}

test "a second battery that's full in the very minute that it's wanted ends the clash" {
  var base = base_with([routine(20), routine(70)], [100, 100])
  base.batteries[BatteryId(2)].opening_charge = 55
  expect found(base, [(0, pair(1, 1, 1)), (2, pair(2, 2, 1))]) == []
}

test "a short trip that's held takes no battery" {
  var base = one_good_battery
  base.batteries[BatteryId(1)].opening_charge = 0
  expect found(base, [(0, pair(1, 1, 1)), (1, pair(2, 2, 1))]) == []
}

test "the warning stays once the short trip has left, and counts on no slot that's past" {
  var day = Day { base: one_good_battery, plan: plan_with([(0, pair(1, 1, 1))]) }
  day.launch(0, pair(1, 1, 1))
  expect found(day.base, []) == [Clash { slot: 0, long_parcel, wanted_at: 435 }]
  day.set_now(436)
  expect found(day.base, []) == [Clash { slot: 0, long_parcel, wanted_at: 450 }]
  expect found(day.base, [(1, pair(2, 2, 1))]) == []

  // The battery that's away is no longer fit for the long trip.
  if each(true, false) {
    day.base.batteries[BatteryId(1)].is_in_service = false
  } else {
    day.base.batteries[BatteryId(1)].health = 80
  }

  expect found(day.base, []) == []
}

test "a long parcel that has left wants no battery" {
  var day = Day {
    base: base_with([routine(20), routine(70)], [100, 100]),
    plan: plan_with([(0, pair(2, 2, 2)), (1, pair(1, 1, 1))]),
  }

  day.launch(0, pair(2, 2, 2))
  expect found(day.base, [(1, pair(1, 1, 1))]) == []
}

test "a reading of the short trip's battery can end a warning, or bring one" {
  var day = Day { base: one_good_battery, plan: plan_with([(0, pair(1, 1, 1))]) }
  day.launch(0, pair(1, 1, 1))
  day.land(0, Landing { at: 444, charge: 77 })
  day.set_now(460)

  // The board expects it to be full at minute 475.
  (slot, charge, was_warned) = each((3, 100, true), (4, 50, false))
  filled = [(slot, pair(2, 2, 1))]
  warning: List<Clash> = [Clash { slot: 0, long_parcel, wanted_at: 420 + slot * 15 }]
  expect found(day.base, filled) == if was_warned { warning } else { [] }
  day.record_reading(BatteryId(1), charge)
  expect found(day.base, filled) == if was_warned { [] } else { warning }
}

test "a reading that leaves the second fit battery charging brings a warning" {
  var day = Day { base: base_with([routine(20), routine(70)], [100, 95]), plan: Plan(16) }
  day.record_reading(BatteryId(2), 70)
  expect found(day.base, [(0, pair(1, 1, 1)), (1, pair(2, 2, 1))]).size == 1
}
