// Everything that the dispatcher enters or records, apart from the plan for what hasn't left, and
// what can be looked up in it. charging.stet works out what that leaves of each battery.
import json { Json }
import ./aircraft { Aircraft, AircraftId, Trip, Watts }
import ./battery { Battery, BatteryId, Reading }
import ./clock { MinuteOfDay }
import ./launches { Launch }
import ./parcel { Parcel, ParcelId }
import ./plan { Pairing }
import ./readiness
import ./wind { Wind }

pub type Reserve = Int where 0 <= it <= 90, "Enter 0 to 90%."
pub type Wait = Int where 0 <= it <= 240, "Enter 0 to 240 minutes."
pub type SlotMinutes = Int where 1 <= it <= 120, "Enter 1 to 120 minutes."

pub data Settings is Json {
  // A percentage of what the battery holds when it's launched.
  reserve: Reserve = 20,
  cooling_minutes: Wait = 15,
  charger_power: Watts = 900,
  turnaround_minutes: Wait = 10,
  first_launch: MinuteOfDay = 7 * 60,
  slot_minutes: SlotMinutes = 15,
}

pub fn Settings.launch_time(self, slot: Int) -> Int { @first_launch + slot * @slot_minutes }

pub fn Settings.charging_minutes(self, energy: Int) -> Int {
  // It's long enough to put all of the energy back, and not a minute longer.
  claim (result - 1) * @charger_power < energy * 60 <= result * @charger_power

  (energy * 60).ceil_div(@charger_power)
}

// Landing with exactly the reserve isn't enough.
pub fn Settings.keeps_reserve(self, capacity: Int, energy: Int) -> Bool {
  (capacity - energy) * 100 > @reserve * capacity
}

pub data Base is Json {
  settings: Settings = Settings {},
  wind: Wind = Wind { speed: 0, from: :e },
  parcels: Map<ParcelId, Parcel> = Map(),
  aircraft: Map<AircraftId, Aircraft> = Map(),
  batteries: Map<BatteryId, Battery> = Map(),
  // This is none until Now is moved from the first launch.
  moved_now: Int? = none,
  launches: List<Launch> = [],
  // Each battery's are in order of time. The earlier ones say how it charged between its flights.
  readings: Map<BatteryId, List<Reading>> = Map(),
}

pub fn Base.now(self) -> Int { @moved_now else @settings.first_launch }

// Where the day begins, since Now and a reading can be before the first launch.
pub fn Base.earliest_minute(self) -> Int {
  var earliest = min(@settings.first_launch, @now())
  for _, readings in @readings {
    for reading in readings { earliest = min(earliest, reading.at) }
  }

  earliest
}

pub fn Base.is_past(self, slot: Int) -> Bool { @settings.launch_time(slot) < @now() }

// A flight could still leave in this slot.
pub fn Base.is_open(self, slot: Int) -> Bool {
  claim result == readiness.is_open(self, slot)

  not @is_past(slot) and @launch_in(slot) is none
}

pub fn Base.launch_in(self, slot: Int) -> read Launch? {
  @launches.first_where(it => it.slot == slot)
}

pub fn Base.has_launched(self, parcel: ParcelId) -> Bool {
  claim result == readiness.has_left(self, parcel)

  @launches.any(it => it.pairing.parcel == parcel)
}

pub fn Base.is_aircraft_overdue(self, id: AircraftId) -> Bool {
  @launches.any(it => it.pairing.aircraft == id and it.is_overdue(@now()))
}

pub fn Base.is_battery_overdue(self, id: BatteryId) -> Bool {
  @launches.any(it => it.pairing.battery == id and it.is_overdue(@now()))
}

pub fn Base.overdue_parts(self, pairing: Pairing) -> Int {
  claim result == readiness.overdue_parts(self, pairing)

  (if @is_aircraft_overdue(pairing.aircraft) { 1 } else { 0 })
    + (if @is_battery_overdue(pairing.battery) { 1 } else { 0 })
}

// For looking back at a minute of the day. It has just the launches and readings before then.
pub fn Base.as_of(self, minute: Int) -> Base {
  var past = Base { ..self, launches: @launches.filter(it => it.launches_at < minute) }
  for _, edit readings in past.readings { readings.retain(it => it.at < minute) }

  past
}

pub fn Base.last_reading(self, id: BatteryId) -> Reading? { (try @readings.get(id)).last() }

// This is none once the battery has launched again, or if the landing before it is taken back.
pub fn Base.current_reading(self, id: BatteryId) -> Reading? {
  reading = try @last_reading(id)
  has_flown_since =
    @launches.any(it => it.pairing.battery == id and not it.has_landed_by(reading.at))
  if has_flown_since { none } else { reading }
}

pub fn Base.trip(self, parcel: Parcel, aircraft: Aircraft) -> Trip {
  aircraft.trip(parcel.weight, parcel.distance, parcel.bearing, @wind)
}

pub fn Base.can_take(self, parcel: Parcel, aircraft: Aircraft) -> Bool {
  aircraft.is_in_service and parcel.weight <= aircraft.max_load and @wind.speed <= aircraft.max_wind
}

// This is none if no aircraft can take the parcel.
pub fn Base.least_energy(self, parcel: Parcel) -> Int? {
  claim every _, aircraft in @aircraft {
    if @can_take(parcel, aircraft) {
      result is some(least) and least <= @trip(parcel, aircraft).energy
    }
  }

  energies = @aircraft.filter_map((_, aircraft) => {
    if @can_take(parcel, aircraft) { some(@trip(parcel, aircraft).energy) } else { none }
  })

  energies.min()
}

// No aircraft would get the parcel to its clinic in less. This is none if none can take it.
pub fn Base.least_minutes_out(self, parcel: Parcel) -> Int? {
  claim every _, aircraft in @aircraft {
    if @can_take(parcel, aircraft) {
      result is some(least) and least <= @trip(parcel, aircraft).minutes_out
    }
  }

  minutes = @aircraft.filter_map((_, aircraft) => {
    if @can_take(parcel, aircraft) { some(@trip(parcel, aircraft).minutes_out) } else { none }
  })

  minutes.min()
}

expect Settings {}.launch_time(5) == 8 * 60 + 15
expect Settings {}.charging_minutes(450) == 30 and Settings {}.charging_minutes(451) == 31
expect Settings {}.keeps_reserve(1000, 799) and not Settings {}.keeps_reserve(1000, 800)
