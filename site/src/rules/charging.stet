// What each battery holds, and when it's full, after the launches and readings that are recorded.
//
// There are three things to go by, and each has a `full_by_` function that ignores the others: a
// battery's charge at first launch, a flight's own figures, and a reading. The two `_at` functions
// choose among those, and both count readings. `full_at` is for a battery as it is now, and
// `full_again_at` is for a launched flight, which may not be its battery's last.
import ./base { Base }
import ./battery { Battery, BatteryId, Reading, wear }
import ./launches { Launch }
import ./readiness { is_refilled, real_recharge }
import ./safety

// When a battery is full, if it makes no flight but those that have left.
pub fn full_at(base: Base, id: BatteryId) -> Int {
  claim if base.last_reading(id) is none {
    result >= full_by_opening_charge(base, base.batteries[id])
  }

  claim every minute: Int { (result <= minute) == is_refilled(base, id, minute) }

  if base.current_reading(id) is some(reading) { return full_by_reading(base, id, reading) }

  // A reading settles all that came before it, even once the battery has flown again.
  read_at = base.last_reading(id)?.at
  var latest = read_at else full_by_opening_charge(base, base.batteries[id])
  spec first = latest
  for done, launched in base.launches {
    invariant latest >= first
    invariant every it in base.launches[..done] {
      not is_unread(base, id, it) or real_recharge(base, it) <= latest
    }

    invariant latest == first or any it in base.launches {
      is_unread(base, id, it) and real_recharge(base, it) == latest
    }

    if launched.pairing.battery != id { continue }
    if read_at is some(minute) and launched.has_landed_by(minute) { continue }
    latest = max(latest, full_by_flight(base, launched))
  }

  latest
}

spec fn is_unread(base: Base, id: BatteryId, launched: Launch) -> Bool {
  launched.pairing.battery == id and not safety.is_read_since(base, launched)
}

// When a launched flight's battery is full again, by the last reading before it next left, if any.
pub fn full_again_at(base: Base, launched: Launch) -> Int {
  claim result == readiness.full_again(base, launched)

  reading = reading_after(base, launched) else return full_by_flight(base, launched)
  max(cooled_at(base, launched), reading.at)
    + minutes_to_fill(base, launched.pairing.battery, reading)
}

fn reading_after(base: Base, launched: Launch) -> Reading? {
  id = launched.pairing.battery
  (try base.readings.get(id)).last_where(reading => {
    launched.has_landed_by(reading.at) and not base.launches.any(it => {
      it.pairing.battery == id and launched.launches_at < it.launches_at < reading.at
    })
  })
}

pub fn full_by_opening_charge(base: Base, battery: Battery) -> Int {
  base.settings.first_launch + base.settings.charging_minutes(battery.missing_at_opening())
}

fn full_by_flight(base: Base, launched: Launch) -> Int {
  claim result == real_recharge(base, launched)

  cooled_at(base, launched) + base.settings.charging_minutes(launched.energy_used())
}

pub fn full_by_reading(base: Base, id: BatteryId, reading: Reading) -> Int {
  claim every minute: Int {
    (result <= minute) == readiness.is_filled_from(base, id, reading, minute)
  }

  charges_from(base, id, reading) + minutes_to_fill(base, id, reading)
}

fn cooled_at(base: Base, launched: Launch) -> Int {
  launched.lands_at(base.now()) + base.settings.cooling_minutes
}

// When a battery starts to charge from a reading. It has to cool first.
pub fn charges_from(base: Base, id: BatteryId, reading: Reading) -> Int {
  claim every minute: Int {
    (result <= minute) == readiness.may_charge(base, id, reading, minute)
  }

  var latest = reading.at
  for launched in base.launches {
    if launched.pairing.battery == id and launched.has_landed_by(reading.at) {
      latest = max(latest, cooled_at(base, launched))
    }
  }

  latest
}

fn minutes_to_fill(base: Base, id: BatteryId, reading: Reading) -> Int {
  claim result == readiness.time_to_fill(base, id, reading)

  // Flights since the reading hadn't yet worn the battery.
  capacity = capacity_after(base, id, it => it.has_landed_by(reading.at))
  base.settings.charging_minutes((capacity * (100 - reading.charge)).ceil_div(100))
}

// What a battery holds after all of its launched flights.
pub fn capacity_left(base: Base, id: BatteryId) -> Int {
  claim result == readiness.capacity_left(base, id) and 0 <= result <= base.batteries[id].capacity()

  capacity_after(base, id, _ => true)
}

// This can be nothing, if the battery's health is lowered once it has flown.
fn capacity_after(base: Base, id: BatteryId, counts: fn(Launch) -> Bool) -> Int {
  worn = base.launches.sum(it => if it.pairing.battery == id and counts(it) {
    wear(it.energy_used())
  } else {
    0
  })

  max(base.batteries[id].capacity() - worn, 0)
}
