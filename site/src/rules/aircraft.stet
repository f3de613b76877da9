// An airframe, and what a round trip costs it.
import json { Json }
import ./parcel { Grams, Kilometers }
import ./wind { Airspeed, Compass, Wind, WindSpeed }

// Climbing away from the launcher and coming in to land take this many Wh, however short the trip.
pub const launch_energy = 30
pub const watts_per_kilogram = 40

pub type AircraftId = distinct Int
pub type Watts = Int where 50 <= it <= 5000, "Enter 50 to 5,000 W."

pub data Aircraft is Json {
  name: Text,
  max_load: Grams,
  airspeed: Airspeed,
  cruise_power: Watts,
  max_wind: WindSpeed,
  is_in_service: Bool = true,
}

// Energy is in Wh, here and everywhere else.
pub data Trip { minutes_out: Int, minutes_back: Int, energy: Int }

// The aircraft drops its parcel without landing, and flies home empty. Each leg's minutes and the
// energy are rounded up.
pub fn Aircraft.trip(
  self,
  weight: Grams,
  distance: Kilometers,
  bearing: Compass,
  wind: Wind,
) -> Trip {
  // No wind, however helpful, makes a trip instant or free.
  claim result.minutes_out >= 1 and result.minutes_back >= 1 and result.energy > launch_energy

  minutes_out = (distance * 60_000).ceil_div(wind.ground_speed(@airspeed, bearing))
  minutes_back = (distance * 60_000).ceil_div(wind.ground_speed(@airspeed, bearing.opposite()))
  loaded_power = @cruise_power + (weight * watts_per_kilogram).ceil_div(1000)
  watt_minutes = loaded_power * minutes_out + @cruise_power * minutes_back
  Trip { minutes_out, minutes_back, energy: launch_energy + watt_minutes.ceil_div(60) }
}
