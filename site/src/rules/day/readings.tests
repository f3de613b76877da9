import ../examples { pair, plan_with }
import ./stages { b1, landed_day, launched_day, read_at, two_flights }

test "what's left to charge is the missing share of what the battery holds, rounded up" {
  var day = landed_day()
  day.base.settings.charger_power = 60

  // At 1 Wh a minute. Half of 999 Wh is 499.5.
  (charge, missing) = each((0, 999), (50, 500), (99, 10), (100, 0))
  read_at(edit day, 525, charge)
  expect charging.full_at(day.base, b1) == 525 + missing
  expect charging.full_at(day.base, BatteryId(2)) == 420
  expect charging.capacity_left(day.base, b1) == 999
    and day.base.launches == landed_day().base.launches
}

test "a reading doesn't shorten cooling" {
  var day = landed_day()
  (minute, charge, full_at) = each((480, 100, 495), (494, 100, 495), (485, 70, 515), (496, 70, 516))
  read_at(edit day, minute, charge)
  expect charging.full_at(day.base, b1) == full_at
}

test "a battery can't be read in the air, and a reading waits for the landing before it" {
  var day = launched_day()
  expect day.record_reading(b1, 100) fails Refusal.still_in_air(_)
  day.record_reading(BatteryId(2), 100)
  day.land(0, Landing { at: 480, charge: 47 })
  read_at(edit day, 500, 100)
  day.take_back_landing(0)
  expect day.base.current_reading(b1) is none and charging.full_at(day.base, b1) == 551
  (minute, full_at) = each((470, 500), (500, 515), (501, 552))
  day.land(0, Landing { at: minute, charge: 47 })
  expect charging.full_at(day.base, b1) == full_at
}

test "a reading counts until the next launch, and what it replaced doesn't come back" {
  var day = Day { ..two_flights, plan: plan_with([(0, pair(1, 1, 1))]) }
  day.base.batteries[b1].opening_charge = 0
  expect charging.full_at(day.base, b1) == 487
  day.record_reading(b1, 100)
  day.launch(0, pair(1, 1, 1))
  expect day.base.current_reading(b1) is none and charging.full_at(day.base, b1) == 456
  day.take_back_launch(0)
  expect day.base.current_reading(b1) == Reading { at: 420, charge: 100 }
  expect charging.full_at(day.base, b1) == 420
}

test "a slower charger doesn't bring back a reading or a flight from before the last launch" {
  var day = landed_day()
  read_at(edit day, 500, 50)
  day.launch(8, pair(2, 2, 1))
  day.base.settings.charger_power = 60
  expect charging.full_at(day.base, b1) == 540 + 12 + 15 + 130
}

test "each launched flight is full again by the last reading before its battery next left" {
  var day = landed_day()
  day.base.settings.charger_power = 60
  read_at(edit day, 500, 10)
  read_at(edit day, 525, 99)
  day.launch(8, pair(2, 2, 1))
  expect launched_flights(day.base).map(it => it.full_again_at) == [535, 697]

  // The second flight's wear isn't charged to the first.
  day.land(8, Landing { at: 552, charge: 87 })
  read_at(edit day, 560, 0)
  expect launched_flights(day.base).map(it => it.full_again_at) == [535, 567 + 998]
}

test "a reading still counts when Now is set back, until a new one replaces it" {
  var day = landed_day()
  read_at(edit day, 600, 100)
  day.set_now(525)
  expect forecast(day.base, day.plan)[0].holds == [:battery_busy(600)]
  day.record_reading(b1, 78)
  expect day.base.readings[b1] == [Reading { at: 525, charge: 78 }]
  expect forecast(day.base, day.plan)[0].is_ready()
}
