// Which slots fly, worked out from the base and the slots alone. None of this runs, and it shares
// nothing with the code but the trip estimate. The other files' claims are written in these words.
import ./aircraft { AircraftId, Trip }
import ./base { Base }
import ./battery { BatteryId, Reading }
import ./launches { Launch }
import ./parcel { ParcelId }
import ./plan { Pairing }

part proofs/readiness

pub spec fn flies(base: Base, slots: [Pairing?], slot: Int) -> Bool {
  decreases (max(slot, 0), 2)

  0 <= slot < slots.size and slots[slot] is some(pairing) and could_fly(base, slots, slot, pairing)
}

// Only the earlier slots count.
pub spec fn could_fly(base: Base, slots: [Pairing?], slot: Int, pairing: Pairing) -> Bool {
  decreases (max(slot, 0), 1)

  capacity = capacity_at(base, slots, slot, pairing.battery)

  is_open(base, slot)
    and not has_left(base, pairing.parcel)
    and is_packed(base, slot, pairing.parcel)
    and can_carry(base, pairing.parcel, pairing.aircraft)
    and is_free(base, slots, slot, pairing.aircraft)
    and is_in_service(base, pairing.battery)
    and is_full(base, slots, slot, pairing.battery)
    and is_above_reserve(base, capacity, energy_of(base, pairing))
}

// The slot isn't past, and no flight has left in it.
pub spec fn is_open(base: Base, slot: Int) -> Bool {
  opaque

  launch(base, slot) >= now_of(base) and every it in base.launches { it.slot != slot }
}

pub spec fn has_left(base: Base, parcel: ParcelId) -> Bool {
  opaque

  any it in base.launches { it.pairing.parcel == parcel }
}

pub spec fn now_of(base: Base) -> Int { base.moved_now else base.settings.first_launch }

pub spec fn is_overdue(base: Base, launched: Launch) -> Bool {
  launched.landing is none and now_of(base) > launched.due_at
}

// How many of a pairing's aircraft and battery are away on an overdue flight.
pub spec fn overdue_parts(base: Base, pairing: Pairing) -> Int {
  opaque

  claim result >= 0

  (if is_aircraft_overdue(base, pairing.aircraft) { 1 } else { 0 })
    + (if is_battery_overdue(base, pairing.battery) { 1 } else { 0 })
}

pub spec fn is_aircraft_overdue(base: Base, id: AircraftId) -> Bool {
  any it in base.launches { it.pairing.aircraft == id and is_overdue(base, it) }
}

pub spec fn is_battery_overdue(base: Base, id: BatteryId) -> Bool {
  any it in base.launches { it.pairing.battery == id and is_overdue(base, it) }
}

pub spec fn is_waiting(slots: [Pairing?], parcel: ParcelId) -> Bool {
  every filled in slots { filled?.parcel != parcel }
}

pub spec fn is_ready(base: Base, slots: [Pairing?], parcel: ParcelId) -> Bool {
  any slot in 0..slots.size { slots[slot]?.parcel == parcel and flies(base, slots, slot) }
}

// Some slot, aircraft and battery would get a waiting or held parcel there by this minute, with no
// other flight moved or held.
pub spec fn could_deliver_by(base: Base, slots: [Pairing?], parcel: ParcelId, minute: Int) -> Bool {
  opaque

  any slot in 0..slots.size {
    any pairing: Pairing {
      pairing.parcel == parcel
        and (slots[slot] is none or slots[slot]?.parcel == parcel)
        and could_add(base, slots, slot, pairing)
        and delivery(base, slot, pairing) <= minute
    }
  }
}

// The pairing would fly in this slot, and every other slot would fly or not, just as it does now.
pub spec fn could_add(base: Base, slots: [Pairing?], slot: Int, pairing: Pairing) -> Bool {
  opaque

  0 <= slot < slots.size and every other in 0..slots.size {
    flies(base, slots.with_item_at(slot, pairing), other)
      == (other == slot or flies(base, slots, other))
  }
}

pub spec fn is_free(base: Base, slots: [Pairing?], slot: Int, id: AircraftId) -> Bool {
  decreases (max(slot, 0), 0)

  is_turned_around(base, id, launch(base, slot)) and every earlier in 0..min(slot, slots.size) {
    if slots[earlier] is some(pairing) and pairing.aircraft == id and flies(base, slots, earlier) {
      landing(base, earlier, pairing) + base.settings.turnaround_minutes <= launch(base, slot)
    }
  }
}

pub spec fn is_full(base: Base, slots: [Pairing?], slot: Int, id: BatteryId) -> Bool {
  decreases (max(slot, 0), 0)

  is_refilled(base, id, launch(base, slot)) and every earlier in 0..min(slot, slots.size) {
    if slots[earlier] is some(pairing) and pairing.battery == id and flies(base, slots, earlier) {
      recharged(base, earlier, pairing) <= launch(base, slot)
    }
  }
}

// What the battery's health allows, less the wear of each flight that it has made before this slot.
pub spec fn capacity_at(base: Base, slots: [Pairing?], slot: Int, id: BatteryId) -> Int {
  decreases (max(slot, 0), 0)

  if slot <= 0 { return capacity_left(base, id) }
  last = slot - 1
  before = capacity_at(base, slots, last, id)
  if last < slots.size and slots[last] is some(pairing) and pairing.battery == id {
    if flies(base, slots, last) { return before - wear_of(base, pairing) }
  }

  before
}

// From here to `real_energy`, these say what the launches and the readings leave for the plan.
pub spec fn is_turned_around(base: Base, id: AircraftId, minute: Int) -> Bool {
  opaque

  every it in base.launches {
    if it.pairing.aircraft == id {
      real_landing(base, it) + base.settings.turnaround_minutes <= minute
    }
  }
}

pub spec fn is_refilled(base: Base, id: BatteryId, minute: Int) -> Bool {
  opaque

  reading = latest_reading(base, id)
    else return topped_up(base, id) <= minute and every it in base.launches {
      if it.pairing.battery == id { real_recharge(base, it) <= minute }
    }

  if is_unflown_since(base, id, reading) { return is_filled_from(base, id, reading, minute) }
  reading.at <= minute and every it in base.launches {
    if it.pairing.battery == id and not is_back_by(it, reading.at) {
      real_recharge(base, it) <= minute
    }
  }
}

pub spec fn latest_reading(base: Base, id: BatteryId) -> Reading? {
  all = try base.readings.get(id)
  all.last()
}

pub spec fn is_back_by(launched: Launch, minute: Int) -> Bool {
  landed = launched.landing else return false
  landed.at <= minute
}

pub spec fn is_unflown_since(base: Base, id: BatteryId, reading: Reading) -> Bool {
  every it in base.launches { it.pairing.battery != id or is_back_by(it, reading.at) }
}

// There's time to put back what was missing, after the reading and after the battery had cooled.
pub spec fn is_filled_from(base: Base, id: BatteryId, reading: Reading, minute: Int) -> Bool {
  may_charge(base, id, reading, minute - time_to_fill(base, id, reading))
}

pub spec fn may_charge(base: Base, id: BatteryId, reading: Reading, minute: Int) -> Bool {
  reading.at <= minute and every it in base.launches {
    if it.pairing.battery == id and is_back_by(it, reading.at) {
      real_landing(base, it) + base.settings.cooling_minutes <= minute
    }
  }
}

pub spec fn time_to_fill(base: Base, id: BatteryId, reading: Reading) -> Int {
  capacity = capacity_when_read(base, id, reading)
  time_to_charge(base, capacity - capacity * reading.charge / 100)
}

pub spec fn capacity_when_read(base: Base, id: BatteryId, reading: Reading) -> Int {
  opaque

  worn = base.launches.sum(it => if it.pairing.battery == id and is_back_by(it, reading.at) {
    real_energy(it).ceil_div(1000)
  } else {
    0
  })

  max(opening_capacity(base, id) - worn, 0)
}

pub spec fn capacity_left(base: Base, id: BatteryId) -> Int {
  opaque

  worn = base.launches.sum(it => if it.pairing.battery == id {
    real_energy(it).ceil_div(1000)
  } else {
    0
  })

  max(opening_capacity(base, id) - worn, 0)
}

// It goes by the last reading between its landing and its battery's next launch, if there's one.
pub spec fn full_again(base: Base, launched: Launch) -> Int {
  opaque

  id = launched.pairing.battery
  all = base.readings.get(id) else return real_recharge(base, launched)
  reading = all.last_where(it => is_between_flights(base, launched, it.at))
    else return real_recharge(base, launched)
  cooled = real_landing(base, launched) + base.settings.cooling_minutes
  max(cooled, reading.at) + time_to_fill(base, id, reading)
}

pub spec fn is_between_flights(base: Base, launched: Launch, minute: Int) -> Bool {
  is_back_by(launched, minute) and every next in base.launches {
    if next.pairing.battery == launched.pairing.battery
        and next.launches_at > launched.launches_at {
      minute <= next.launches_at
    }
  }
}

pub spec fn real_recharge(base: Base, launched: Launch) -> Int {
  cooled = real_landing(base, launched) + base.settings.cooling_minutes
  cooled + time_to_charge(base, real_energy(launched))
}

pub spec fn real_landing(base: Base, launched: Launch) -> Int {
  if launched.landing is some(landed) { return landed.at }
  if now_of(base) > launched.due_at { now_of(base) } else { launched.due_at }
}

pub spec fn real_energy(launched: Launch) -> Int {
  landed = launched.landing else return launched.energy
  launched.capacity - launched.capacity * landed.charge / 100
}

pub spec fn opening_capacity(base: Base, id: BatteryId) -> Int {
  opaque

  battery = base.batteries.get(id) else return 0
  battery.rated * battery.health / 100
}

pub spec fn wear_of(base: Base, pairing: Pairing) -> Int {
  opaque

  claim result >= 0

  energy_of(base, pairing).ceil_div(1000)
}

pub spec fn is_above_reserve(base: Base, capacity: Int, energy: Int) -> Bool {
  opaque

  (capacity - energy) * 100 > base.settings.reserve * capacity
}

pub spec fn is_urgent(base: Base, id: ParcelId) -> Bool {
  base.parcels.get(id) is some(parcel) and parcel.is_urgent
}

pub spec fn is_packed(base: Base, slot: Int, id: ParcelId) -> Bool {
  parcel = base.parcels.get(id) else return false
  minute = parcel.packed_at else return true
  minute <= launch(base, slot)
}

pub spec fn is_in_service(base: Base, id: BatteryId) -> Bool {
  base.batteries.get(id) is some(battery) and battery.is_in_service
}

pub spec fn can_carry(base: Base, parcel_id: ParcelId, aircraft_id: AircraftId) -> Bool {
  parcel = base.parcels.get(parcel_id) else return false
  aircraft = base.aircraft.get(aircraft_id) else return false

  aircraft.is_in_service
    and parcel.weight <= aircraft.max_load
    and base.wind.speed <= aircraft.max_wind
}

// The next five are minutes of the day.
pub spec fn launch(base: Base, slot: Int) -> Int {
  opaque

  base.settings.first_launch + slot * base.settings.slot_minutes
}

pub spec fn delivery(base: Base, slot: Int, pairing: Pairing) -> Int {
  launch(base, slot) + trip_of(base, pairing.parcel, pairing.aircraft).minutes_out
}

pub spec fn landing(base: Base, slot: Int, pairing: Pairing) -> Int {
  delivery(base, slot, pairing) + trip_of(base, pairing.parcel, pairing.aircraft).minutes_back
}

pub spec fn recharged(base: Base, slot: Int, pairing: Pairing) -> Int {
  cooled = landing(base, slot, pairing) + base.settings.cooling_minutes
  cooled + time_to_charge(base, energy_of(base, pairing))
}

pub spec fn topped_up(base: Base, id: BatteryId) -> Int {
  opaque

  battery = base.batteries.get(id) else return 0
  missing = (opening_capacity(base, id) * (100 - battery.opening_charge)).ceil_div(100)
  base.settings.first_launch + time_to_charge(base, missing)
}

pub spec fn time_to_charge(base: Base, energy: Int) -> Int {
  opaque

  (energy * 60).ceil_div(base.settings.charger_power)
}

pub spec fn energy_of(base: Base, pairing: Pairing) -> Int {
  trip_of(base, pairing.parcel, pairing.aircraft).energy
}

const no_trip = Trip { minutes_out: 0, minutes_back: 0, energy: 0 }

pub spec fn trip_of(base: Base, parcel_id: ParcelId, aircraft_id: AircraftId) -> Trip {
  opaque

  claim result.minutes_out >= 0 and result.minutes_back >= 0 and result.energy >= 0

  parcel = base.parcels.get(parcel_id) else return no_trip
  aircraft = base.aircraft.get(aircraft_id) else return no_trip
  aircraft.trip(parcel.weight, parcel.distance, parcel.bearing, base.wind)
}
