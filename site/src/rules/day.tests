import random
import ./autofill { fill_empty_slots }
import ./cycle
import ./reach
import ./offers { offer }
import ./examples { base_with, crowded_morning, drawn_pairing, pair, plan_with, routine }
import ./forecast { launched_flights }

const two_flights = Day {
  base: base_with([routine(10), routine(20)], [100, 90]),
  plan: plan_with([(0, pair(1, 1, 1)), (1, pair(2, 2, 2))]),
}

test "removing something empties just the slots that use it" {
  var day = two_flights
  match each(0..3) {
    0 => day.remove_parcel(ParcelId(1))
    1 => day.remove_aircraft(AircraftId(1))
    else => day.remove_battery(BatteryId(1))
  }

  expect day.plan == plan_with([(1, pair(2, 2, 2))])
}

test "a parcel that's added after a removal replaces no other" {
  var day = two_flights
  day.remove_parcel(ParcelId(1))
  day.save_parcel(none, routine(30))
  expect day.base.parcels.values() == [routine(20), routine(30)]
}

test "a saved day reads back, unless it names a missing battery or has a parcel twice" {
  saved = json.encode(two_flights)
  expect json.try_decode<Day>(saved) == two_flights
  expect json.try_decode<Day>(saved.replace(`"battery":2`, `"battery":5`)) is none
  expect json.try_decode<Day>(saved.replace(`"parcel":2`, `"parcel":1`)) is none
}

test "a battery that lands after the next day's first launch isn't ready for it" {
  // With half an hour between slots, the last flight leaves at 06:30 and lands at 07:42.
  var day = Day {
    base: base_with([routine(60), routine(20)], [100]),
    plan: Plan(48).filling(47, pair(1, 1, 1)),
  }

  day.base.settings.slot_minutes = 30
  day.launch(47, pair(1, 1, 1))
  expect day.start_next() fails Refusal.still_in_air(_)
  day.land(47, Landing { at: 24 * 60 + 7 * 60 + 42, charge: 37 })
  day.start_next()
  expect not forecast(day.base, day.plan.filling(0, pair(2, 2, 1)))[0].is_ready()
}

test "what's ready in the very minute that the next day starts stays in service" {
  // A 20 km trip ties up its aircraft for 34 minutes, and its battery for 55.
  var day = Day {
    base: base_with([routine(20)], [100], aircraft: 1),
    plan: Plan(24).filling(23, pair(1, 1, 1)),
  }

  minutes_over = each(0, 1)
  day.base.settings.slot_minutes = 60
  day.base.settings.cooling_minutes += 5 + minutes_over
  day.base.settings.turnaround_minutes += 26 + minutes_over
  day.launch(23, pair(1, 1, 1))
  day.land(23, Landing { at: 30 * 60 + 24, charge: 77 })
  day.start_next()
  expect day.base.batteries[BatteryId(1)].is_in_service == (minutes_over == 0)
  expect day.base.aircraft[AircraftId(1)].is_in_service == (minutes_over == 0)
}

test "a flight that was never launched leaves nothing busy, and its parcel waits for the next day" {
  var day = Day { base: base_with([routine(60)], [100]), plan: Plan(48).filling(47, pair(1, 1, 1)) }

  day.base.settings.slot_minutes = 30
  before = day.base
  day.set_now(500)
  day.start_next()
  expect day == Day { base: before, plan: Plan(48) }
}

// The first flight is back at minute 480, and its battery is full at 531.
fn launched_day() -> Day {
  var day = Day {
    base: base_with([routine(50), routine(10)], [100, 100]),
    plan: plan_with([(0, pair(1, 1, 1)), (8, pair(2, 2, 1))]),
  }

  day.launch(0, pair(1, 1, 1))
  day
}

test "a launched flight keeps its figures through any edit, and still ties up its battery" {
  var day = launched_day()
  day.base.wind.speed = 60
  day.base.parcels[ParcelId(1)].distance = 5
  day.base.aircraft[AircraftId(1)].is_in_service = false
  day.base.batteries[BatteryId(1)].health = 50
  day.empty_slots()
  expect launched_flights(day.base) == launched_flights(launched_day().base)
  expect assess(day.base, [], 7, pair(2, 2, 1)).holds.has(:battery_busy(531))
  expect assess(day.base, [], 4, pair(2, 1, 2)).holds.has(:aircraft_busy(490))
  expect assess(day.base, [], 8, pair(2, 2, 1)).capacity == 499
}

test "only a ready flight is launched, and not while its aircraft or its battery is away" {
  var day = launched_day()
  expect day.launch(8, pair(2, 2, 2)) fails Refusal.not_ready
  expect day.launch(8, pair(2, 2, 1)) fails Refusal.not_landed(_)
  day.fill_slot(8, pair(2, 1, 2))
  expect day.launch(8, pair(2, 1, 2)) fails Refusal.not_landed(_)
  day.fill_slot(1, pair(2, 1, 2))
  expect day.launch(1, pair(2, 1, 2)) fails Refusal.not_ready
  day.fill_slot(1, pair(2, 2, 2))
  day.launch(1, pair(2, 2, 2))
  expect day.base.now() == 435 and day.plan == Plan(16)
}

test "a flight that misses its slot doesn't wear the battery that's launched after it" {
  var day = Day { ..two_flights, plan: plan_with([(0, pair(1, 1, 1)), (8, pair(2, 2, 1))]) }
  expect forecast(day.base, day.plan)[1].capacity == 999
  day.launch(8, pair(2, 2, 1))
  expect day.base.launches[0].capacity == 1000
}

test "a launched flight's parts and slot stay, and Now can't go back before it" {
  var day = launched_day()
  expect day.remove_parcel(ParcelId(1)) fails Refusal.has_flown(_)
  expect day.remove_aircraft(AircraftId(1)) fails Refusal.has_flown(_)
  expect day.remove_battery(BatteryId(1)) fails Refusal.has_flown(_)
  expect day.fill_slot(0, pair(2, 2, 2)) fails Refusal.closed_slot(0)
  expect day.move_flight(8, 0) fails Refusal.closed_slot(0)
  expect day.set_now(419) fails Refusal.before_record(420)
  expect day.change_settings(Settings { first_launch: 450 }, 16) fails Refusal.slot_times_fixed
  expect day.change_settings(Settings { slot_minutes: 10 }, 16) fails Refusal.slot_times_fixed
  expect day == launched_day()

  day.fill_slot(8, pair(2, 2, 2))
  day.launch(8, pair(2, 2, 2))
  expect day.change_settings(Settings {}, 8) fails Refusal.too_few_slots(9)
  day.change_settings(Settings { reserve: 30 }, 9)
}

test "a battery that's marked as worn out after it has flown holds its next flight" {
  var day = launched_day()
  day.base.batteries[BatteryId(1)] = Battery { name: "B1", rated: 100, health: 1 }
  next = forecast(day.base, day.plan)[0]
  expect next.capacity == 0 and next.return_charge() < 0 and not next.is_ready()
}

test "a flight is overdue once Now is after its estimated landing, and is taken to land at Now" {
  var day = launched_day()
  (now, stage, full_at) =
    each((480, forecast.Stage.flying, 531), (481, forecast.Stage.overdue, 532))
  day.set_now(now)
  flight = launched_flights(day.base)[0]
  expect (flight.stage, flight.lands_at, flight.full_again_at) == (stage, now, full_at)
}

test "turnaround, charging and wear follow a landing's real figures, and its energy is rounded up" {
  var day = Day {
    base: base_with([routine(50), routine(10)], [100, 100]),
    plan: plan_with([(0, pair(1, 1, 1))]),
  }

  day.base.batteries[BatteryId(1)].rated = 1999
  day.launch(0, pair(1, 1, 1))
  day.land(0, Landing { at: 500, charge: 21 })

  // 79% of 1,999 Wh is 1,579.2, which takes 106 minutes to put back and wears away 2 Wh.
  flight = launched_flights(day.base)[0]
  expect (flight.energy, flight.return_charge(), day.base.now()) == (1580, 210, 500)
  expect flight.breaks_reserve(21) and not flight.breaks_reserve(20)
  next = assess(day.base, [], 6, pair(2, 1, 1))
  expect next.holds == [:battery_busy(621)] and next.capacity == 1997
  day.base.settings.turnaround_minutes = 11
  expect assess(day.base, [], 6, pair(2, 1, 2)).holds == [:aircraft_busy(511)]
}

test "a landing is after its launch, is recorded once, and Now can't go back before it" {
  var day = launched_day()
  expect day.land(0, Landing { at: 420, charge: 50 }) fails Refusal.not_after_launch(420)
  day.land(0, Landing { at: 421, charge: 100 })
  expect day.land(0, Landing { at: 480, charge: 50 }) fails Refusal.not_in_air
  expect day.set_now(420) fails Refusal.before_record(421)
}

test "a launch or a landing can be taken back until its aircraft or its battery has launched again" {
  var day = launched_day()
  day.land(0, Landing { at: 480, charge: 47 })
  expect day.take_back_launch(0) fails Refusal.not_in_air
  next = each(pair(2, 1, 2), pair(2, 2, 1), pair(2, 2, 2))
  day.fill_slot(8, next)
  day.launch(8, next)
  if next != pair(2, 2, 2) {
    expect day.take_back_landing(0) fails Refusal.launched_again(_)
  }

  day.take_back_launch(8)
  day.take_back_landing(0)
  day.take_back_launch(0)
  expect day.base.now() == 540 and day.base.launches == []
  expect forecast(day.base, day.plan).map(it => it.holds) == [[:missed_slot], []]
}

test "a day that was saved before launches were recorded opens with nothing launched" {
  saved = `{"base":{"settings":{"first_launch":450},"wind":{"speed":0,"from":"e"},"parcels":[[1,{"clinic":"Gitwe","weight":1000,"distance":10,"bearing":"n"}]],"aircraft":[[1,{"name":"A1","max_load":2000,"airspeed":100,"cruise_power":480,"max_wind":45}]],"batteries":[[1,{"name":"B1","rated":1000,"health":100}]]},"plan":{"slots":[{"parcel":1,"aircraft":1,"battery":1},null]}}`
  day = json.decode<Day>(saved)
  expect day.base.launches == [] and day.base.now() == 450
  expect forecast(day.base, day.plan).map(it => it.is_ready()) == [true]
}

test "launches and landings read back, unless a launched flight is also in the plan" {
  var day = launched_day()
  day.land(0, Landing { at: 490, charge: 35 })
  saved = json.encode(day)
  expect json.try_decode<Day>(saved) == day
  expect json.try_decode<Day>(saved.replace(`"parcel":2`, `"parcel":1`)) is none
  expect json.try_decode<Day>(saved.replace(`"slot":0`, `"slot":8`)) is none
}

const b1 = BatteryId(1)

// The battery holds 999 Wh, has cooled at minute 495, and is expected to be full at 531.
fn landed_day() -> Day {
  var day = launched_day()
  day.land(0, Landing { at: 480, charge: 47 })
  day
}

fn read_at(edit day: Day, minute: Int, charge: Percent) {
  day.set_now(minute)
  day.record_reading(b1, charge)
}

test "what's left to charge is the missing share of what the battery holds, rounded up" {
  var day = landed_day()
  day.base.settings.charger_power = 60

  // At 1 Wh a minute. Half of 999 Wh is 499.5.
  (charge, missing) = each((0, 999), (50, 500), (99, 10), (100, 0))
  read_at(edit day, 525, charge)
  expect charging.full_at(day.base, b1) == 525 + missing
  expect charging.full_at(day.base, BatteryId(2)) == 420
  expect charging.capacity_left(day.base, b1) == 999
    and day.base.launches == landed_day().base.launches
}

test "a reading doesn't shorten cooling" {
  var day = landed_day()
  (minute, charge, full_at) = each((480, 100, 495), (494, 100, 495), (485, 70, 515), (496, 70, 516))
  read_at(edit day, minute, charge)
  expect charging.full_at(day.base, b1) == full_at
}

test "a battery can't be read in the air, and a reading waits for the landing before it" {
  var day = launched_day()
  expect day.record_reading(b1, 100) fails Refusal.still_in_air(_)
  day.record_reading(BatteryId(2), 100)
  day.land(0, Landing { at: 480, charge: 47 })
  read_at(edit day, 500, 100)
  day.take_back_landing(0)
  expect day.base.current_reading(b1) is none and charging.full_at(day.base, b1) == 551
  (minute, full_at) = each((470, 500), (500, 515), (501, 552))
  day.land(0, Landing { at: minute, charge: 47 })
  expect charging.full_at(day.base, b1) == full_at
}

test "a reading counts until the next launch, and what it replaced doesn't come back" {
  var day = Day { ..two_flights, plan: plan_with([(0, pair(1, 1, 1))]) }
  day.base.batteries[b1].opening_charge = 0
  expect charging.full_at(day.base, b1) == 487
  day.record_reading(b1, 100)
  day.launch(0, pair(1, 1, 1))
  expect day.base.current_reading(b1) is none and charging.full_at(day.base, b1) == 456
  day.take_back_launch(0)
  expect day.base.current_reading(b1) == Reading { at: 420, charge: 100 }
  expect charging.full_at(day.base, b1) == 420
}

test "a slower charger doesn't bring back a reading or a flight from before the last launch" {
  var day = landed_day()
  read_at(edit day, 500, 50)
  day.launch(8, pair(2, 2, 1))
  day.base.settings.charger_power = 60
  expect charging.full_at(day.base, b1) == 540 + 12 + 15 + 130
}

test "each launched flight is full again by the last reading before its battery next left" {
  var day = landed_day()
  day.base.settings.charger_power = 60
  read_at(edit day, 500, 10)
  read_at(edit day, 525, 99)
  day.launch(8, pair(2, 2, 1))
  expect launched_flights(day.base).map(it => it.full_again_at) == [535, 697]

  // The second flight's wear isn't charged to the first.
  day.land(8, Landing { at: 552, charge: 87 })
  read_at(edit day, 560, 0)
  expect launched_flights(day.base).map(it => it.full_again_at) == [535, 567 + 998]
}

test "a reading still counts when Now is set back, until a new one replaces it" {
  var day = landed_day()
  read_at(edit day, 600, 100)
  day.set_now(525)
  expect forecast(day.base, day.plan)[0].holds == [:battery_busy(600)]
  day.record_reading(b1, 78)
  expect day.base.readings[b1] == [Reading { at: 525, charge: 78 }]
  expect forecast(day.base, day.plan)[0].is_ready()
}

test "a battery that's added after a removal has no reading" {
  var day = two_flights
  day.record_reading(BatteryId(2), 0)
  day.remove_battery(BatteryId(2))
  day.save_battery(none, Battery { name: "New", rated: 1000, health: 100 })
  expect charging.full_at(day.base, BatteryId(2)) == 420
}

test "a reading decides whether its battery starts the next day in service, and is then cleared" {
  var day = launched_day()

  // The next day starts at minute 1860, and 3% takes two minutes.
  (landed_at, charge, is_ready) = each((480, 96, false), (480, 97, true), (1840, 97, true))
  day.land(0, Landing { at: landed_at, charge: 47 })
  read_at(edit day, 1858, charge)
  day.start_next()
  expect day.base.batteries[b1].is_in_service == is_ready and day.base.readings.is_empty()
}

test "readings read back, and a day that was saved before there were any opens with none" {
  saved = `{"base":{"settings":{"reserve":20,"cooling_minutes":15,"charger_power":900,"turnaround_minutes":10,"first_launch":420,"slot_minutes":15},"wind":{"speed":0,"from":"e"},"parcels":[[1,{"clinic":"Km 50","contents":"","weight":1000,"distance":50,"bearing":"n","is_urgent":false}]],"aircraft":[[1,{"name":"A1","max_load":2000,"airspeed":100,"cruise_power":480,"max_wind":45,"is_in_service":true}]],"batteries":[[1,{"name":"B1","rated":1000,"health":100,"opening_charge":100,"is_in_service":true}]],"moved_now":480,"launches":[{"slot":0,"pairing":{"parcel":1,"aircraft":1,"battery":1},"capacity":1000,"energy":530,"launches_at":420,"delivers_at":450,"due_at":480,"landing":{"at":480,"charge":47}}]},"plan":{"slots":[null]}}`
  var day = json.decode<Day>(saved)
  expect day.base.readings.is_empty() and charging.full_at(day.base, b1) == 531
  read_at(edit day, 525, 50)
  expect json.try_decode<Day>(json.encode(day)) == day
}

type Move =
  | set_now
  | launch
  | land
  | take_back
  | wind
  | edit_parts
  | swap
  | fill
  | place
  | drag
  | empty

fn make_move(edit day: Day, move: Move, edit dice: random.Rng) {
  (slot, other, parcel) = (dice.below(14), dice.below(14), ParcelId(1 + dice.below(9)))
  match move {
    :set_now => day.set_now(day.base.now() + dice.below(40) - 20)
    :launch => {
      flight = forecast(day.base, day.plan).first_where(it => it.is_ready()) else return
      day.launch(flight.slot, flight.pairing)
    }
    :land => {
      away = copy (day.base.launches.first_where(it => it.is_in_air()) else return)
      day.land(away.slot, Landing {
        at: away.launches_at + dice.below(50),
        charge: dice.below(101),
      })
    }
    :take_back => if day.base.launch_in(slot)?.is_in_air() == true {
      day.take_back_launch(slot)
    } else {
      day.take_back_landing(slot)
    }
    :wind => day.base.wind.speed = dice.below(50)
    :edit_parts => {
      day.base.parcels[parcel].distance = 1 + dice.below(60)
      day.base.batteries[BatteryId(1 + dice.below(4))].health = 40 + dice.below(61)
      day.base.settings.cooling_minutes = dice.below(30)
    }
    :swap => if not is_ready(day, parcel) and offer(day.base, day.plan, parcel) is some(offered) {
      day.plan = offered.applied_to(day.plan)
    }
    :fill => day.plan = fill_empty_slots(day.base, day.plan)
    :place => if not day.base.has_launched(parcel) {
      day.fill_slot(slot, drawn_pairing(day.base, Int(parcel), edit dice))
    }
    :drag => if day.plan.slots[slot] is not none { day.move_flight(slot, other) }
    :empty => if slot == 0 { day.empty_slots() }
  }
}

fn is_ready(day: Day, parcel: ParcelId) -> Bool {
  forecast.is_on_ready_flight(forecast(day.base, day.plan), parcel)
}

// Each earlier flight has landed, its battery has cooled and charged, and its aircraft has turned
// around. This uses none of the code's sums.
fn may_leave(base: Base, pairing: Pairing, minute: Int) -> Bool {
  base.launches.all(it => {
    if it.pairing.battery != pairing.battery and it.pairing.aircraft != pairing.aircraft {
      return true
    }

    landing = it.landing else return false
    on_charger = minute - landing.at - base.settings.cooling_minutes
    is_charged = on_charger >= 0 and on_charger * 15 * 100 >= it.capacity * (100 - landing.charge)
    (it.pairing.battery != pairing.battery or is_charged)
      and (it.pairing.aircraft != pairing.aircraft or minute >= landing.at + 10)
  })
}

test "whatever is done through a day, launches keep their figures and wait for real landings" {
  seed = each(0..120)
  (base, plan) = crowded_morning(u32(seed))
  var day = Day { base, plan }, dice = random.new(u32(seed))
  for _ in 0..60 {
    before = copy day
    move = Move.all[dice.below(Move.all.size)]
    _ = make_move(edit day, move, edit dice) catch _ { expect day == before }

    left_with = day.base.launches.map(it => Launch { ..it, landing: none })
    if move != :take_back {
      expect before.base.launches.all(it => left_with.has(Launch { ..it, landing: none }))
      for slot, filled in day.plan.slots {
        if 420 + slot * 15 < before.base.now() {
          expect filled is none or filled == before.plan.slots[slot]
        }
      }
    }

    if day.base.launches.size > before.base.launches.size
        and day.base.launches.last() is some(new) {
      expect may_leave(before.base, new.pairing, new.launches_at)
    }

    // The timeline's spans are keyed by their starts.
    flights = launched_flights(day.base) + forecast(day.base, day.plan)
    spans = cycle.spans(day.base, flights, BatteryId(1 + seed % 4))
    for next in 1..spans.size { expect spans[next - 1].until <= spans[next].from }
    expect json.try_decode<Day>(json.encode(day)) == day
  }
}

// The reading that the dispatcher last entered, and how often the battery had left by then.
data Entered { at: Int, charge: Int, launches: Int }

fn launches_on(base: Base, id: BatteryId) -> List<Launch> {
  base.launches.filter(it => it.pairing.battery == id)
}

// When a battery is full, by charging it a minute at a time. It's none if the reading is spent.
fn full_by_hand(base: Base, id: BatteryId, entered: Entered) -> Int? {
  flown = launches_on(base, id)
  if flown.size > entered.launches { return none }
  var minute = entered.at, holds = base.batteries[id].health * 10
  for launched in flown {
    landing = try launched.landing
    if landing.at > entered.at { return none }
    minute = max(minute, landing.at + base.settings.cooling_minutes)
    if landing.charge < 100 { holds -= 1 }
  }

  var hundredths = holds * entered.charge
  while hundredths < holds * 100 {
    hundredths += 15 * 100
    minute += 1
  }

  minute
}

fn figures_of(base: Base) -> List<forecast.Flight> {
  launched_flights(base).map(it => forecast.Flight { ..it, full_again_at: 0 })
}

fn expect_to_follow(day: Day, id: BatteryId, entered: Entered) {
  flown = launched_flights(day.base)
  planned = forecast(day.base, day.plan)
  spans = cycle.spans(day.base, flown + planned, id)
  for next in 1..spans.size { expect spans[next - 1].until <= spans[next].from }

  by_hand = full_by_hand(day.base, id, entered)
  expect (day.base.current_reading(id) is none) == (by_hand is none)
  full_at = by_hand else return
  expect charging.full_at(day.base, id) == full_at
  expect (flown.last_where(it => it.pairing.battery == id)?.full_again_at else full_at) == full_at
  expect not planned.any(it => it.pairing.battery == id and it.has_left_before(full_at))

  // The timeline and the map agree.
  var alone = copy day.base
  for other, edit battery in alone.batteries { battery.is_in_service = other == id }
  unplanned = cycle.spans(alone, flown, id)
  for minute in [entered.at, max(entered.at, full_at - 1), full_at] {
    expect unplanned.any(span => span.covers(minute)) == (minute < full_at)
    expect (reach.strongest_on_shelf(alone, [], minute) is none) == (minute < full_at)
  }
}

test "whatever is done through a day, each battery goes by its latest reading until it launches" {
  set_time_limit(120s)
  seed = each(0..120)
  (base, plan) = crowded_morning(u32(seed))
  var day = Day { base, plan }, dice = random.new(u32(seed))
  var latest = Map<BatteryId, Entered>()
  for _ in 0..60 {
    _ = make_move(edit day, Move.all[dice.below(Move.all.size)], edit dice) catch _ {}
    for id, entered in latest { expect_to_follow(day, id, entered) }

    (id, charge) = (BatteryId(1 + dice.below(4)), min(dice.below(130), 100))
    if dice.below(3) > 0 { continue }
    before = copy day
    flown = launches_on(day.base, id)
    if flown.any(it => it.is_in_air()) {
      expect day.record_reading(id, charge) fails Refusal.still_in_air(_)
      continue
    }

    day.record_reading(id, charge)
    latest[id] = Entered { at: day.base.now(), charge, launches: flown.size }
    expect figures_of(day.base) == figures_of(before.base)
    expect charging.capacity_left(day.base, id) == charging.capacity_left(before.base, id)
    expect json.try_decode<Day>(json.encode(day)) == day
  }
}

test "a day that was saved with times of day for packing keeps their meaning" {
  (first_launch, saved_at, meant) =
    each((1260, 15, 1455), (1260, 539, 1979), (1260, 540, 540), (720, 30, 30), (420, 1260, 1260))
  saved = `{"base":{"settings":{"first_launch":FIRST},"parcels":[[1,{"clinic":"Gitwe","weight":1000,"distance":10,"bearing":"n","packed_at":PACKED}]],"moved_now":1400},"plan":{"slots":[null]}}`
  day = json.decode<Day>(saved.replace("FIRST", "{first_launch}").replace("PACKED", "{saved_at}"))
  expect day.base.parcels[ParcelId(1)].packed_at == meant
  expect json.try_decode<Day>(json.encode(day)) == day
}

test "a parcel that's still to be packed when the next day starts isn't ready before then" {
  var day = Day { base: base_with([routine(10)], [100]), plan: Plan(16) }
  day.set_now(20 * 60)
  (typed, first_slot) = each((21 * 60, 0), (7 * 60, 0), (7 * 60 + 1, 1), (9 * 60 + 30, 10))
  day.base.parcels[ParcelId(1)].packed_at = clock.packing_minute(day.base.now(), typed, none)
  day.start_next()
  expect fill_empty_slots(day.base, day.plan).slot_of(ParcelId(1)) == first_slot
}
