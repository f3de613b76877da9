// Plays a plan through the day, and says which of its flights are ready and what holds the others.
// A flight that's held stays on the ground, so it ties up neither its battery nor its aircraft.
// The plan starts from what the launched flights leave.
import ./aircraft { AircraftId }
import ./base { Base }
import ./battery { BatteryId, Percent, wear }
import ./charging { full_again_at, full_by_opening_charge }
import ./launches { Launch }
import ./parcel { ParcelId }
import ./plan { Pairing, Plan }
import ./readiness {
  capacity_at, capacity_left, is_free, is_full, is_refilled, is_turned_around, launch,
}
import ./safety {
  allows_for_recharge, are_safe_together, follows_plan, follows_record, is_forecast,
  is_forecast_before, is_judged_rightly, is_safe_alone,
}

part proofs/forecast

pub type Hold =
  | missed_slot
  | already_launched
  | below_reserve
  | battery_busy(until: Int)
  | aircraft_busy(until: Int)
  | not_packed(until: Int)
  | too_heavy
  | too_windy
  | battery_out_of_service
  | aircraft_out_of_service

pub type Cause = slot | parcel | aircraft | battery

pub fn Hold.cause(self) -> Cause {
  match self {
    :missed_slot | :already_launched => :slot
    :not_packed(_) => :parcel
    :aircraft_busy(_) | :too_heavy | :too_windy | :aircraft_out_of_service => :aircraft
    :below_reserve | :battery_busy(_) | :battery_out_of_service => :battery
  }
}

pub type Stage = planned | flying | overdue | landed(charge: Percent)

pub data Flight {
  key slot: Int,
  pairing: Pairing,
  is_urgent: Bool,
  // What the battery holds at the launch, and what the trip takes out of it.
  capacity: Int,
  energy: Size,
  launches_at: Int,
  delivers_at: Int,
  lands_at: Int,
  cooled_at: Int,
  // For a launched flight, this follows any reading, as `charging.full_again_at` says.
  full_again_at: Int,
  holds: List<Hold>,
  stage: Stage = :planned,
}

pub fn Flight.is_ready(self) -> Bool { @holds.is_empty() }

// One that has landed by its estimated arrival can't have kept to it.
pub fn Flight.arrives(self) -> Bool { @is_ready() and @delivers_at < @lands_at }

pub fn Flight.has_left_before(self, minute: Int) -> Bool { @is_ready() and @launches_at < minute }

// This is in tenths of a percent, and is negative if the battery would run out on the way.
pub fn Flight.return_charge(self) -> Int {
  if @stage is :landed(charge) { return charge * 10 }
  if @capacity == 0 { return -1 }
  ((@capacity - @energy) * 1000).floor_div(@capacity)
}

pub fn Flight.breaks_reserve(self, reserve: Int) -> Bool {
  if @stage is :landed(charge) { charge <= reserve } else { @holds.has(:below_reserve) }
}

// Nothing holds these. They're for showing, and aren't part of a forecast.
pub fn launched_flights(base: Base) -> List<Flight> {
  claim result.size == base.launches.size
  claim every index, launched in base.launches { follows_record(base, launched, result[index]) }

  base.launches.map(launched => flight_from(base, launched))
}

fn flight_from(base: Base, launched: Launch) -> Flight {
  lands_at = launched.lands_at(base.now())
  Flight {
    slot: launched.slot,
    pairing: launched.pairing,
    is_urgent: base.parcels[launched.pairing.parcel].is_urgent,
    capacity: launched.capacity,
    energy: launched.energy_used(),
    launches_at: launched.launches_at,
    delivers_at: launched.delivers_at,
    lands_at,
    cooled_at: lands_at + base.settings.cooling_minutes,
    full_again_at: full_again_at(base, launched),
    holds: [],
    stage: match launched.landing {
      some(landing) => :landed(landing.charge)
      none => if launched.is_overdue(base.now()) { :overdue } else { :flying }
    },
  }
}

pub fn flight_in(flights: [Flight], slot: Int) -> read Flight? {
  flights.first_where(flight => flight.slot == slot)
}

pub fn flight_of(flights: [Flight], parcel: ParcelId) -> read Flight? {
  flights.first_where(flight => flight.pairing.parcel == parcel)
}

pub fn is_on_ready_flight(flights: [Flight], parcel: ParcelId) -> Bool {
  flights.any(flight => flight.pairing.parcel == parcel and flight.is_ready())
}

pub data BatteryOutlook { capacity: Int, full_at: Int }

// What a battery can hold, and when it's full, after its launched flights and those of `flights`
// that leave before a minute.
pub fn battery_outlook(
  base: Base,
  flights: [Flight],
  id: BatteryId,
  minute: Int,
) -> BatteryOutlook {
  claim if base.last_reading(id) is none {
    result.full_at >= full_by_opening_charge(base, base.batteries[id])
  }

  claim every flight in flights {
    if flight.pairing.battery == id and flight.has_left_before(minute) {
      result.full_at >= flight.full_again_at
    }
  }

  claim result.capacity <= base.batteries[id].capacity()
  claim result.capacity == capacity_left(base, id) - wear_before(flights, id, minute)
  claim (result.full_at <= minute) == is_full_after(base, flights, id, minute)

  var capacity = charging.capacity_left(base, id)
  var full_at = charging.full_at(base, id)
  for flight in flights {
    if flight.pairing.battery == id and flight.has_left_before(minute) {
      capacity -= wear(flight.energy)
      full_at = max(full_at, flight.full_again_at)
    }
  }

  BatteryOutlook { capacity, full_at }
}

// When an aircraft is free, if it makes no flight but those that have left.
fn turned_around_at(base: Base, id: AircraftId) -> Int {
  claim every minute: Int {
    if minute >= base.settings.first_launch {
      (result <= minute) == is_turned_around(base, id, minute)
    }
  }

  var latest: Int = base.settings.first_launch
  for launched in base.launches {
    if launched.pairing.aircraft == id {
      latest = max(latest, launched.lands_at(base.now()) + base.settings.turnaround_minutes)
    }
  }

  latest
}

pub fn aircraft_ready_at(base: Base, flights: [Flight], id: AircraftId, minute: Int) -> Int {
  claim every flight in flights {
    if flight.pairing.aircraft == id and flight.has_left_before(minute) {
      result >= flight.lands_at + base.settings.turnaround_minutes
    }
  }

  claim if minute >= base.settings.first_launch {
    (result <= minute) == is_free_after(base, flights, id, minute)
  }

  var ready_at = turned_around_at(base, id)
  for flight in flights {
    if flight.pairing.aircraft == id and flight.has_left_before(minute) {
      ready_at = max(ready_at, flight.lands_at + base.settings.turnaround_minutes)
    }
  }

  ready_at
}

// How a pairing would fare in a slot. Only those of `flights` that are in earlier slots count.
pub fn assess(base: Base, flights: [Flight], slot: Int, pairing: Pairing) -> Flight {
  claim if result.is_ready() { is_safe_alone(base, result) }
  claim allows_for_recharge(base, result)
  claim result.slot == slot and result.pairing == pairing
  claim if slot >= 0 { is_judged_after(base, flights, result) }

  settings = base.settings
  parcel = base.parcels[pairing.parcel]
  aircraft = base.aircraft[pairing.aircraft]
  launches_at = settings.launch_time(slot)
  trip = base.trip(parcel, aircraft)
  outlook = battery_outlook(base, flights, pairing.battery, launches_at)
  turned_at = aircraft_ready_at(base, flights, pairing.aircraft, launches_at)
  packed_at = parcel.packed_by()

  var holds = List<Hold>()
  if not settings.keeps_reserve(outlook.capacity, trip.energy) { holds.push(:below_reserve) }
  if base.is_past(slot) {
    // It no longer matters what was busy then.
    holds.insert(0, :missed_slot)
  } else {
    if launches_at < outlook.full_at { holds.push(:battery_busy(outlook.full_at)) }
    if launches_at < turned_at { holds.push(:aircraft_busy(turned_at)) }
  }

  if base.launch_in(slot) is not none or base.has_launched(pairing.parcel) {
    holds.push(:already_launched)
  }

  if launches_at < packed_at { holds.push(:not_packed(packed_at)) }
  if parcel.weight > aircraft.max_load { holds.push(:too_heavy) }
  if base.wind.speed > aircraft.max_wind { holds.push(:too_windy) }
  if not base.batteries[pairing.battery].is_in_service { holds.push(:battery_out_of_service) }
  if not aircraft.is_in_service { holds.push(:aircraft_out_of_service) }

  delivers_at = launches_at + trip.minutes_out
  lands_at = delivers_at + trip.minutes_back
  cooled_at = lands_at + settings.cooling_minutes
  Flight {
    slot,
    pairing,
    is_urgent: parcel.is_urgent,
    capacity: outlook.capacity,
    energy: trip.energy,
    launches_at,
    delivers_at,
    lands_at,
    cooled_at,
    full_again_at: cooled_at + settings.charging_minutes(trip.energy),
    holds,
  }
}

// A flight for each filled slot, in the order of launch.
pub fn forecast(base: Base, plan: Plan) -> List<Flight> {
  // Each flight is what its slot holds, at that slot's time, with its own trip's figures.
  claim result.size == plan.slots.count(filled => filled is not none)
  claim every flight in result { follows_plan(base, plan, flight) }

  claim every flight in result {
    if flight.is_ready() { is_safe_alone(base, flight) }
  }

  claim every later in 0..result.size {
    every earlier in 0..later { are_safe_together(base, result[earlier], result[later]) }
  }

  // A flight is held only if it breaks a rule, and the reserve allows for the day's earlier wear.
  claim is_forecast(base, plan, result)

  var flights = List<Flight>()
  for slot, filled in plan.slots {
    invariant is_forecast_before(base, plan.slots, slot, flights)
    invariant every flight in flights {
      flight.launches_at < base.settings.launch_time(slot) and allows_for_recharge(base, flight)
    }

    if filled is some(pairing) {
      flight = assess(base, flights, slot, pairing)
      proof judged_rightly(base, plan.slots, slot, flights, flight)
      flights.push(flight)
    }
  }

  flights
}
