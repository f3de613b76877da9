import ./stages { b1, launched_day, read_at, two_flights }

test "a saved day reads back, unless it names a missing battery or has a parcel twice" {
  saved = json.encode(two_flights)
  expect json.try_decode<Day>(saved) == two_flights
  expect json.try_decode<Day>(saved.replace(`"battery":2`, `"battery":5`)) is none
  expect json.try_decode<Day>(saved.replace(`"parcel":2`, `"parcel":1`)) is none
}

test "launches and landings read back, unless a launched flight is also in the plan" {
  var day = launched_day()
  day.land(0, Landing { at: 490, charge: 35 })
  saved = json.encode(day)
  expect json.try_decode<Day>(saved) == day
  expect json.try_decode<Day>(saved.replace(`"parcel":2`, `"parcel":1`)) is none
  expect json.try_decode<Day>(saved.replace(`"slot":0`, `"slot":8`)) is none
}

test "readings read back, and a day that was saved before there were any opens with none" {
  saved = `{"base":{"settings":{"reserve":20,"cooling_minutes":15,"charger_power":900,"turnaround_minutes":10,"first_launch":420,"slot_minutes":15},"wind":{"speed":0,"from":"e"},"parcels":[[1,{"clinic":"Km 50","contents":"","weight":1000,"distance":50,"bearing":"n","is_urgent":false}]],"aircraft":[[1,{"name":"A1","max_load":2000,"airspeed":100,"cruise_power":480,"max_wind":45,"is_in_service":true}]],"batteries":[[1,{"name":"B1","rated":1000,"health":100,"opening_charge":100,"is_in_service":true}]],"moved_now":480,"launches":[{"slot":0,"pairing":{"parcel":1,"aircraft":1,"battery":1},"capacity":1000,"energy":530,"launches_at":420,"delivers_at":450,"due_at":480,"landing":{"at":480,"charge":47}}]},"plan":{"slots":[null]}}`
  var day = json.decode<Day>(saved)
  expect day.base.readings.is_empty() and charging.full_at(day.base, b1) == 531
  read_at(edit day, 525, 50)
  expect json.try_decode<Day>(json.encode(day)) == day
}

test "a day that was saved before launches were recorded opens with nothing launched" {
  saved = `{"base":{"settings":{"first_launch":450},"wind":{"speed":0,"from":"e"},"parcels":[[1,{"clinic":"Gitwe","weight":1000,"distance":10,"bearing":"n"}]],"aircraft":[[1,{"name":"A1","max_load":2000,"airspeed":100,"cruise_power":480,"max_wind":45}]],"batteries":[[1,{"name":"B1","rated":1000,"health":100}]]},"plan":{"slots":[{"parcel":1,"aircraft":1,"battery":1},null]}}`
  day = json.decode<Day>(saved)
  expect day.base.launches == [] and day.base.now() == 450
  expect forecast(day.base, day.plan).map(it => it.is_ready()) == [true]
}

test "a day that was saved with times of day for packing keeps their meaning" {
  (first_launch, saved_at, meant) =
    each((1260, 15, 1455), (1260, 539, 1979), (1260, 540, 540), (720, 30, 30), (420, 1260, 1260))
  saved = `{"base":{"settings":{"first_launch":FIRST},"parcels":[[1,{"clinic":"Gitwe","weight":1000,"distance":10,"bearing":"n","packed_at":PACKED}]],"moved_now":1400},"plan":{"slots":[null]}}`
  day = json.decode<Day>(saved.replace("FIRST", "{first_launch}").replace("PACKED", "{saved_at}"))
  expect day.base.parcels[ParcelId(1)].packed_at == meant
  expect json.try_decode<Day>(json.encode(day)) == day
}
