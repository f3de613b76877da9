import ../examples { base_with, pair, plan_with, routine }
import ./stages { launched_day, two_flights }

test "only a ready flight is launched, and not while its aircraft or its battery is away" {
  var day = launched_day()
  expect day.launch(8, pair(2, 2, 2)) fails Refusal.not_ready
  expect day.launch(8, pair(2, 2, 1)) fails Refusal.not_landed(_)
  day.fill_slot(8, pair(2, 1, 2))
  expect day.launch(8, pair(2, 1, 2)) fails Refusal.not_landed(_)
  day.fill_slot(1, pair(2, 1, 2))
  expect day.launch(1, pair(2, 1, 2)) fails Refusal.not_ready
  day.fill_slot(1, pair(2, 2, 2))
  day.launch(1, pair(2, 2, 2))
  expect day.base.now() == 435 and day.plan == Plan(16)
}

test "a flight that misses its slot doesn't wear the battery that's launched after it" {
  var day = Day { ..two_flights, plan: plan_with([(0, pair(1, 1, 1)), (8, pair(2, 2, 1))]) }
  expect forecast(day.base, day.plan)[1].capacity == 999
  day.launch(8, pair(2, 2, 1))
  expect day.base.launches[0].capacity == 1000
}

test "a flight is overdue once Now is after its estimated landing, and is taken to land at Now" {
  var day = launched_day()
  (now, stage, full_at) =
    each((480, forecast.Stage.flying, 531), (481, forecast.Stage.overdue, 532))
  day.set_now(now)
  flight = launched_flights(day.base)[0]
  expect (flight.stage, flight.lands_at, flight.full_again_at) == (stage, now, full_at)
}

test "a landing is after its launch, is recorded once, and Now can't go back before it" {
  var day = launched_day()
  expect day.land(0, Landing { at: 420, charge: 50 }) fails Refusal.not_after_launch(420)
  day.land(0, Landing { at: 421, charge: 100 })
  expect day.land(0, Landing { at: 480, charge: 50 }) fails Refusal.not_in_air
  expect day.set_now(420) fails Refusal.before_record(421)
}

test "turnaround, charging and wear follow a landing's real figures, and its energy is rounded up" {
  var day = Day {
    base: base_with([routine(50), routine(10)], [100, 100]),
    plan: plan_with([(0, pair(1, 1, 1))]),
  }

  day.base.batteries[BatteryId(1)].rated = 1999
  day.launch(0, pair(1, 1, 1))
  day.land(0, Landing { at: 500, charge: 21 })

  // 79% of 1,999 Wh is 1,579.2, which takes 106 minutes to put back and wears away 2 Wh.
  flight = launched_flights(day.base)[0]
  expect (flight.energy, flight.return_charge(), day.base.now()) == (1580, 210, 500)
  expect flight.breaks_reserve(21) and not flight.breaks_reserve(20)
  next = assess(day.base, [], 6, pair(2, 1, 1))
  expect next.holds == [:battery_busy(621)] and next.capacity == 1997
  day.base.settings.turnaround_minutes = 11
  expect assess(day.base, [], 6, pair(2, 1, 2)).holds == [:aircraft_busy(511)]
}

test "a launch or a landing can be taken back until its aircraft or its battery has launched again" {
  var day = launched_day()
  day.land(0, Landing { at: 480, charge: 47 })
  expect day.take_back_launch(0) fails Refusal.not_in_air
  next = each(pair(2, 1, 2), pair(2, 2, 1), pair(2, 2, 2))
  day.fill_slot(8, next)
  day.launch(8, next)
  if next != pair(2, 2, 2) {
    expect day.take_back_landing(0) fails Refusal.launched_again(_)
  }

  day.take_back_launch(8)
  day.take_back_landing(0)
  day.take_back_launch(0)
  expect day.base.now() == 540 and day.base.launches == []
  expect forecast(day.base, day.plan).map(it => it.holds) == [[:missed_slot], []]
}
