// The days that these tests start from.
import ../battery { BatteryId, Percent }
import ../day { Day }
import ../examples { base_with, pair, plan_with, routine }
import ../launches { Landing }

pub const b1 = BatteryId(1)

pub const two_flights = Day {
  base: base_with([routine(10), routine(20)], [100, 90]),
  plan: plan_with([(0, pair(1, 1, 1)), (1, pair(2, 2, 2))]),
}

// The first flight is back at minute 480, and its battery is full at 531.
pub fn launched_day() -> Day {
  var day = Day {
    base: base_with([routine(50), routine(10)], [100, 100]),
    plan: plan_with([(0, pair(1, 1, 1)), (8, pair(2, 2, 1))]),
  }

  day.launch(0, pair(1, 1, 1))
  day
}

// The battery holds 999 Wh, has cooled at minute 495, and is expected to be full at 531.
pub fn landed_day() -> Day {
  var day = launched_day()
  day.land(0, Landing { at: 480, charge: 47 })
  day
}

pub fn read_at(edit day: Day, minute: Int, charge: Percent) {
  day.set_now(minute)
  day.record_reading(b1, charge)
}
