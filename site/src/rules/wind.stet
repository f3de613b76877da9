// What the wind does to an aircraft's speed over the ground.
import json { Json }

pub table Compass | label: Str {
  n               | "N"
  nne             | "NNE"
  ne              | "NE"
  ene             | "ENE"
  e               | "E"
  ese             | "ESE"
  se              | "SE"
  sse             | "SSE"
  s               | "S"
  ssw             | "SSW"
  sw              | "SW"
  wsw             | "WSW"
  w               | "W"
  wnw             | "WNW"
  nw              | "NW"
  nnw             | "NNW"
}

pub Compass is Json

// Speeds are in km/h. Every aircraft is faster than the strongest wind, so every trip has an end.
pub const max_speed = 60
pub type WindSpeed = Int where 0 <= it <= max_speed, "Enter 0 to 60 km/h."
pub type Airspeed = Int where 70 <= it <= 200, "Enter 70 to 200 km/h."

pub data Wind is Json { speed: WindSpeed, from: Compass }

// The share of the wind that blows against an aircraft, in thousandths, by how many points of the
// compass it's off the nose. These are cosines, rounded up so that no trip is underestimated.
table headwind_share(points: Int) -> Int {
  0       => 1000
  1 or 15 => 924
  2 or 14 => 708
  3 or 13 => 383
  4 or 12 => 0
  5 or 11 => -382
  6 or 10 => -707
  7 or 9  => -923
  else    => -1000
}

// The result is in meters an hour. A crosswind slows an aircraft too, since it has to turn into
// the wind to hold its course.
pub fn Wind.ground_speed(self, airspeed: Airspeed, course: Compass) -> Int {
  points = (Int(@from) - Int(course)).floor_mod(16)
  headwind = @speed * headwind_share(points)
  crosswind = @speed * headwind_share((points % 8 - 4).abs())
  through_air = airspeed * 1000
  (through_air * through_air - crosswind * crosswind).isqrt() - headwind
}

pub fn Compass.opposite(self) -> Compass { Compass.all[(Int(self) + 8) % 16] }
