// Whole days of random moves, checked after each one.
import json
import random
import ../autofill { fill_empty_slots }
import ../base { Base }
import ../battery { BatteryId }
import ../charging
import ../cycle
import ../day { Day, Refusal }
import ../examples { crowded_morning, drawn_pairing }
import ../forecast { forecast, launched_flights }
import ../launches { Landing, Launch }
import ../offers { offer }
import ../parcel { ParcelId }
import ../reach
import ./models { Entered, full_by_hand, launches_on, may_leave }

type Move =
  | set_now
  | launch
  | land
  | take_back
  | wind
  | edit_parts
  | swap
  | fill
  | place
  | drag
  | empty

fn make_move(edit day: Day, move: Move, edit dice: random.Rng) {
  (slot, other, parcel) = (dice.below(14), dice.below(14), ParcelId(1 + dice.below(9)))
  match move {
    :set_now => day.set_now(day.base.now() + dice.below(40) - 20)
    :launch => {
      flight = forecast(day.base, day.plan).first_where(it => it.is_ready()) else return
      day.launch(flight.slot, flight.pairing)
    }
    :land => {
      away = copy (day.base.launches.first_where(it => it.is_in_air()) else return)
      day.land(away.slot, Landing {
        at: away.launches_at + dice.below(50),
        charge: dice.below(101),
      })
    }
    :take_back => if day.base.launch_in(slot)?.is_in_air() == true {
      day.take_back_launch(slot)
    } else {
      day.take_back_landing(slot)
    }
    :wind => day.base.wind.speed = dice.below(50)
    :edit_parts => {
      day.base.parcels[parcel].distance = 1 + dice.below(60)
      day.base.batteries[BatteryId(1 + dice.below(4))].health = 40 + dice.below(61)
      day.base.settings.cooling_minutes = dice.below(30)
    }
    :swap => if not is_ready(day, parcel) and offer(day.base, day.plan, parcel) is some(offered) {
      day.plan = offered.applied_to(day.plan)
    }
    :fill => day.plan = fill_empty_slots(day.base, day.plan)
    :place => if not day.base.has_launched(parcel) {
      day.fill_slot(slot, drawn_pairing(day.base, Int(parcel), edit dice))
    }
    :drag => if day.plan.slots[slot] is not none { day.move_flight(slot, other) }
    :empty => if slot == 0 { day.empty_slots() }
  }
}

fn is_ready(day: Day, parcel: ParcelId) -> Bool {
  forecast.is_on_ready_flight(forecast(day.base, day.plan), parcel)
}

test "whatever is done through a day, launches keep their figures and wait for real landings" {
  seed = each(0..120)
  (base, plan) = crowded_morning(u32(seed))
  var day = Day { base, plan }, dice = random.new(u32(seed))
  for _ in 0..60 {
    before = copy day
    move = Move.all[dice.below(Move.all.size)]
    _ = make_move(edit day, move, edit dice) catch _ { expect day == before }

    left_with = day.base.launches.map(it => Launch { ..it, landing: none })
    if move != :take_back {
      expect before.base.launches.all(it => left_with.has(Launch { ..it, landing: none }))
      for slot, filled in day.plan.slots {
        if 420 + slot * 15 < before.base.now() {
          expect filled is none or filled == before.plan.slots[slot]
        }
      }
    }

    if day.base.launches.size > before.base.launches.size
        and day.base.launches.last() is some(new) {
      expect may_leave(before.base, new.pairing, new.launches_at)
    }

    // The timeline's spans are keyed by their starts.
    flights = launched_flights(day.base) + forecast(day.base, day.plan)
    spans = cycle.spans(day.base, flights, BatteryId(1 + seed % 4))
    for next in 1..spans.size { expect spans[next - 1].until <= spans[next].from }
    expect json.try_decode<Day>(json.encode(day)) == day
  }
}

fn figures_of(base: Base) -> List<forecast.Flight> {
  launched_flights(base).map(it => forecast.Flight { ..it, full_again_at: 0 })
}

fn expect_to_follow(day: Day, id: BatteryId, entered: Entered) {
  flown = launched_flights(day.base)
  planned = forecast(day.base, day.plan)
  spans = cycle.spans(day.base, flown + planned, id)
  for next in 1..spans.size { expect spans[next - 1].until <= spans[next].from }

  by_hand = full_by_hand(day.base, id, entered)
  expect (day.base.current_reading(id) is none) == (by_hand is none)
  full_at = by_hand else return
  expect charging.full_at(day.base, id) == full_at
  expect (flown.last_where(it => it.pairing.battery == id)?.full_again_at else full_at) == full_at
  expect not planned.any(it => it.pairing.battery == id and it.has_left_before(full_at))

  // The timeline and the map agree.
  var alone = copy day.base
  for other, edit battery in alone.batteries { battery.is_in_service = other == id }
  unplanned = cycle.spans(alone, flown, id)
  for minute in [entered.at, max(entered.at, full_at - 1), full_at] {
    expect unplanned.any(span => span.covers(minute)) == (minute < full_at)
    expect (reach.strongest_on_shelf(alone, [], minute) is none) == (minute < full_at)
  }
}

test "whatever is done through a day, each battery goes by its latest reading until it launches" {
  set_time_limit(120s)
  seed = each(0..120)
  (base, plan) = crowded_morning(u32(seed))
  var day = Day { base, plan }, dice = random.new(u32(seed))
  var latest = Map<BatteryId, Entered>()
  for _ in 0..60 {
    _ = make_move(edit day, Move.all[dice.below(Move.all.size)], edit dice) catch _ {}
    for id, entered in latest { expect_to_follow(day, id, entered) }

    (id, charge) = (BatteryId(1 + dice.below(4)), min(dice.below(130), 100))
    if dice.below(3) > 0 { continue }
    before = copy day
    flown = launches_on(day.base, id)
    if flown.any(it => it.is_in_air()) {
      expect day.record_reading(id, charge) fails Refusal.still_in_air(_)
      continue
    }

    day.record_reading(id, charge)
    latest[id] = Entered { at: day.base.now(), charge, launches: flown.size }
    expect figures_of(day.base) == figures_of(before.base)
    expect charging.capacity_left(day.base, id) == charging.capacity_left(before.base, id)
    expect json.try_decode<Day>(json.encode(day)) == day
  }
}
