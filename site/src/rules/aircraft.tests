const plane = Aircraft { name: "A", max_load: 2000, airspeed: 100, cruise_power: 480, max_wind: 45 }
const calm = Wind { speed: 0, from: :n }

test "in still air, the parcel's weight counts on the way out alone" {
  // That's 30 Wh to launch, half an hour at 540 W, and half an hour at 480 W.
  expect plane.trip(1500, 50, :e, calm) == Trip { minutes_out: 30, minutes_back: 30, energy: 540 }
}

test "a headwind costs more with the parcel aboard than on the way home" {
  wind = Wind { speed: 25, from: :e }
  expect plane.trip(1500, 50, :e, wind) == Trip { minutes_out: 40, minutes_back: 24, energy: 582 }
  expect plane.trip(1500, 50, :w, wind) == Trip { minutes_out: 24, minutes_back: 40, energy: 566 }
}

test "a crosswind slows both legs" {
  // With 60 km/h from the side, 100 km/h through the air is 80 km/h over the ground.
  wind = Wind { speed: 60, from: each(Compass.n, Compass.s) }
  expect plane.trip(1500, 40, :e, wind) == Trip { minutes_out: 30, minutes_back: 30, energy: 540 }
}

fn exact_hours(airspeed: Int, distance: Int, wind_speed: Int, angle: F64) -> F64 {
  crosswind = F64(wind_speed) * angle.sin()
  along = (F64(airspeed * airspeed) - crosswind * crosswind).sqrt()
  F64(distance) / (along - F64(wind_speed) * angle.cos())
}

test "an estimate is a little above what trigonometry gives, and never below it" (
  aircraft: Aircraft,
  weight: Grams,
  distance: Kilometers,
  bearing: Compass,
  wind: Wind,
) {
  half_turn = 3.141592653589793
  angle = F64(Int(wind.from) - Int(bearing)) * half_turn / 8.0
  empty = F64(aircraft.cruise_power)
  loaded = empty + F64(weight) * 0.04
  exact = 30.0
    + loaded * exact_hours(aircraft.airspeed, distance, wind.speed, angle)
    + empty * exact_hours(aircraft.airspeed, distance, wind.speed, angle + half_turn)
  a_minute_each_way = (loaded + empty) / 60.0

  estimate = F64(aircraft.trip(weight, distance, bearing, wind).energy)
  expect exact - 0.000001 <= estimate <= exact * 1.03 + a_minute_each_way + 1.0
}
