import ../autofill { fill_empty_slots }
import ../examples { base_with, pair, routine }
import ./stages { b1, launched_day, read_at }

test "a flight that was never launched leaves nothing busy, and its parcel waits for the next day" {
  var day = Day { base: base_with([routine(60)], [100]), plan: Plan(48).filling(47, pair(1, 1, 1)) }

  day.base.settings.slot_minutes = 30
  before = day.base
  day.set_now(500)
  day.start_next()
  expect day == Day { base: before, plan: Plan(48) }
}

test "a battery that lands after the next day's first launch isn't ready for it" {
  // With half an hour between slots, the last flight leaves at 06:30 and lands at 07:42.
  var day = Day {
    base: base_with([routine(60), routine(20)], [100]),
    plan: Plan(48).filling(47, pair(1, 1, 1)),
  }

  day.base.settings.slot_minutes = 30
  day.launch(47, pair(1, 1, 1))
  expect day.start_next() fails Refusal.still_in_air(_)
  day.land(47, Landing { at: 24 * 60 + 7 * 60 + 42, charge: 37 })
  day.start_next()
  expect not forecast(day.base, day.plan.filling(0, pair(2, 2, 1)))[0].is_ready()
}

test "what's ready in the very minute that the next day starts stays in service" {
  // A 20 km trip ties up its aircraft for 34 minutes, and its battery for 55.
  var day = Day {
    base: base_with([routine(20)], [100], aircraft: 1),
    plan: Plan(24).filling(23, pair(1, 1, 1)),
  }

  minutes_over = each(0, 1)
  day.base.settings.slot_minutes = 60
  day.base.settings.cooling_minutes += 5 + minutes_over
  day.base.settings.turnaround_minutes += 26 + minutes_over
  day.launch(23, pair(1, 1, 1))
  day.land(23, Landing { at: 30 * 60 + 24, charge: 77 })
  day.start_next()
  expect day.base.batteries[BatteryId(1)].is_in_service == (minutes_over == 0)
  expect day.base.aircraft[AircraftId(1)].is_in_service == (minutes_over == 0)
}

test "a reading decides whether its battery starts the next day in service, and is then cleared" {
  var day = launched_day()

  // The next day starts at minute 1860, and 3% takes two minutes.
  (landed_at, charge, is_ready) = each((480, 96, false), (480, 97, true), (1840, 97, true))
  day.land(0, Landing { at: landed_at, charge: 47 })
  read_at(edit day, 1858, charge)
  day.start_next()
  expect day.base.batteries[b1].is_in_service == is_ready and day.base.readings.is_empty()
}

test "a parcel that's still to be packed when the next day starts isn't ready before then" {
  var day = Day { base: base_with([routine(10)], [100]), plan: Plan(16) }
  day.set_now(20 * 60)
  (typed, first_slot) = each((21 * 60, 0), (7 * 60, 0), (7 * 60 + 1, 1), (9 * 60 + 30, 10))
  day.base.parcels[ParcelId(1)].packed_at = clock.packing_minute(day.base.now(), typed, none)
  day.start_next()
  expect fill_empty_slots(day.base, day.plan).slot_of(ParcelId(1)) == first_slot
}
