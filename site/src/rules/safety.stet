// What it means for a forecast to be safe. None of this runs: `forecast` is proved to meet it.
import ./base { Base }
import ./battery { BatteryId }
import ./forecast { Flight }
import ./launches { Launch }
import ./plan { Pairing, Plan }
import ./readiness {
  capacity_at, capacity_left, could_fly, delivery, energy_of, full_again, is_open, is_unflown_since,
  is_urgent, landing, latest_reading, launch, real_energy, real_landing, real_recharge, recharged,
}

// There's one flight for each filled slot, in order, and each is judged rightly.
pub spec fn is_forecast(base: Base, plan: Plan, flights: [Flight]) -> Bool {
  is_forecast_before(base, plan.slots, plan.slots.size, flights)
}

pub spec fn is_forecast_before(base: Base, slots: [Pairing?], end: Int, flights: [Flight]) -> Bool {
  if not 0 <= end <= slots.size { return false }
  are_in_order = every later in 0..flights.size {
    every earlier in 0..later { flights[earlier].slot < flights[later].slot }
  }

  are_right = every flight in flights {
    0 <= flight.slot < end
      and slots[flight.slot] == flight.pairing
      and is_judged_rightly(base, slots, flight)
  }

  none_is_missing = every slot in 0..end {
    slots[slot] is none or any flight in flights { flight.slot == slot }
  }

  are_in_order and are_right and none_is_missing
}

// It's ready if it could fly and held if it couldn't, and its capacity allows for the day's wear.
pub spec fn is_judged_rightly(base: Base, slots: [Pairing?], flight: Flight) -> Bool {
  (slot, pairing) = (flight.slot, flight.pairing)

  flight.is_ready() == could_fly(base, slots, slot, pairing)
    and flight.capacity == capacity_at(base, slots, slot, pairing.battery)
    and has_own_figures(base, flight)
}

pub spec fn has_own_figures(base: Base, flight: Flight) -> Bool {
  (slot, pairing) = (flight.slot, flight.pairing)

  flight.energy == energy_of(base, pairing)
    and flight.is_urgent == is_urgent(base, pairing.parcel)
    and flight.launches_at == launch(base, slot)
    and flight.delivers_at == delivery(base, slot, pairing)
    and flight.lands_at == landing(base, slot, pairing)
    and flight.full_again_at == recharged(base, slot, pairing)
}

pub spec fn follows_plan(base: Base, plan: Plan, flight: Flight) -> Bool {
  parcel = base.parcels.get(flight.pairing.parcel) else return false
  aircraft = base.aircraft.get(flight.pairing.aircraft) else return false
  trip = aircraft.trip(parcel.weight, parcel.distance, parcel.bearing, base.wind)

  0 <= flight.slot < plan.slots.size
    and plan.slots[flight.slot] == flight.pairing
    and flight.is_urgent == parcel.is_urgent
    and flight.energy == trip.energy
    and flight.launches_at == base.settings.first_launch + flight.slot * base.settings.slot_minutes
    and flight.delivers_at == flight.launches_at + trip.minutes_out
    and flight.lands_at == flight.delivers_at + trip.minutes_back
}

// Nothing holds it, and nothing but Now and its landing changes its trip's figures.
pub spec fn follows_record(base: Base, launched: Launch, flight: Flight) -> Bool {
  flight.holds.is_empty()
    and flight.slot == launched.slot
    and flight.pairing == launched.pairing
    and flight.capacity == launched.capacity
    and flight.launches_at == launched.launches_at
    and flight.delivers_at == launched.delivers_at
    and flight.energy == real_energy(launched)
    and flight.lands_at == real_landing(base, launched)
    and flight.full_again_at == full_again(base, launched)
}

pub spec fn is_safe_alone(base: Base, flight: Flight) -> Bool {
  settings = base.settings
  parcel = base.parcels.get(flight.pairing.parcel) else return false
  aircraft = base.aircraft.get(flight.pairing.aircraft) else return false
  battery = base.batteries.get(flight.pairing.battery) else return false

  stays_above_reserve = (flight.capacity - flight.energy) * 100 > settings.reserve * flight.capacity

  // Whatever the reserve is set to, no aircraft runs out of energy in the air.
  gets_home = flight.energy * 100 < battery.rated * battery.health
  counts_on_no_more_than_it_holds = flight.capacity * 100 <= battery.rated * battery.health
  was_topped_up = (flight.launches_at - settings.first_launch) * settings.charger_power
    >= battery.missing_at_opening() * 60
  is_within_limits = parcel.weight <= aircraft.max_load and base.wind.speed <= aircraft.max_wind
  is_packed = if parcel.packed_at is some(minute) { minute <= flight.launches_at } else { true }

  stays_above_reserve
    and gets_home
    and counts_on_no_more_than_it_holds
    and (was_topped_up or latest_reading(base, flight.pairing.battery) is not none)
    and is_within_limits
    and is_packed
    and aircraft.is_in_service
    and battery.is_in_service
}

// After it has cooled, the charger has time to put back all that the trip took out.
spec fn is_recharged_by(base: Base, flight: Flight, minute: Int) -> Bool {
  on_charger = minute - flight.lands_at - base.settings.cooling_minutes
  on_charger >= 0 and on_charger * base.settings.charger_power >= flight.energy * 60
}

pub spec fn allows_for_recharge(base: Base, flight: Flight) -> Bool {
  is_recharged_by(base, flight, flight.full_again_at)
}

pub spec fn are_safe_together(base: Base, earlier: Flight, later: Flight) -> Bool {
  if not earlier.is_ready() or not later.is_ready() { return true }
  is_recharged = is_recharged_by(base, earlier, later.launches_at)
  is_turned_around = later.launches_at - earlier.lands_at >= base.settings.turnaround_minutes

  (earlier.pairing.battery != later.pairing.battery or is_recharged)
    and (earlier.pairing.aircraft != later.pairing.aircraft or is_turned_around)
}

// By this minute, a flight that left `base` ties up no battery or aircraft that's in service in
// `next`.
pub spec fn is_over_by(base: Base, flight: Launch, next: Base, minute: Int) -> Bool {
  has_battery = next.batteries.get(flight.pairing.battery)?.is_in_service == true
  has_aircraft = next.aircraft.get(flight.pairing.aircraft)?.is_in_service == true

  (not has_battery or real_recharge(base, flight) <= minute or is_read_since(base, flight))
    and (not has_aircraft
      or real_landing(base, flight) + base.settings.turnaround_minutes <= minute)
}

// A flight that has left no longer needs this pairing's battery or aircraft at this minute, by its
// recorded landing.
pub spec fn is_done_with(base: Base, earlier: Launch, pairing: Pairing, minute: Int) -> Bool {
  has_battery = earlier.pairing.battery == pairing.battery
  has_aircraft = earlier.pairing.aircraft == pairing.aircraft
  landed = earlier.landing else return not has_battery and not has_aircraft
  on_charger = minute - landed.at - base.settings.cooling_minutes
  is_charged = on_charger >= 0
    and on_charger * base.settings.charger_power * 100
      >= earlier.capacity * (100 - landed.charge) * 60

  (not has_battery or is_charged or (on_charger >= 0 and is_read_since(base, earlier)))
    and (not has_aircraft or minute - landed.at >= base.settings.turnaround_minutes)
}

// Its battery's charge has been read since it landed, so the landing's no longer says what's left.
pub spec fn is_read_since(base: Base, flight: Launch) -> Bool {
  reading = latest_reading(base, flight.pairing.battery) else return false
  flight.landing is some(landed) and landed.at <= reading.at
}

// If a battery hasn't flown since it was read, the charger has had time to put back what it lacked,
// counting neither the time before the reading nor the time that it took to cool.
pub spec fn has_made_up_reading(base: Base, id: BatteryId, minute: Int) -> Bool {
  reading = latest_reading(base, id) else return true
  if not is_unflown_since(base, id, reading) { return true }
  lacked = capacity_left(base, id) * (100 - reading.charge)
  power = base.settings.charger_power

  (minute - reading.at) * power * 100 >= lacked * 60 and every it in base.launches {
    on_charger = minute - real_landing(base, it) - base.settings.cooling_minutes
    it.pairing.battery != id or on_charger * power * 100 >= lacked * 60
  }
}

// Each slot that's past, or that a flight has left in, is as it was or has been emptied.
pub spec fn fills_no_closed_slot(base: Base, before: Plan, after: Plan) -> Bool {
  every slot in 0..after.slots.size {
    is_open(base, slot)
      or after.slots[slot] is none
      or before.slots.get(slot) == some(after.slots[slot])
  }
}
