// A base and its plan together, which is all that the page saves.
import json { Json }
import ./aircraft { Aircraft, AircraftId }
import ./base { Base, Settings }
import ./battery { Battery, BatteryId, Percent, Reading }
import ./charging
import ./clock
import ./forecast { assess, flight_in, forecast, launched_flights }
import ./launches { Landing, Launch }
import ./parcel { Parcel, ParcelId }
import ./plan { Pairing, Plan, SlotCount }
import ./readiness {
  delivery, energy_of, flies, has_left, is_above_reserve, is_refilled, is_unflown_since,
  capacity_left, latest_reading, now_of, real_landing, real_recharge,
}
import ./safety { fills_no_closed_slot, has_made_up_reading, is_done_with, is_over_by }

part proofs/day

pub data Day { base: Base, plan: Plan }
  where plan.slots.all(filled => filled.map(pairing => has_parts(base, pairing)) else true),
    base.launches.all(launched => is_in_place(base, plan, launched))

pub Day is Json {
  is_saved = true
  version = 2

  // A packing time was then a time of day, which meant after midnight if it was more than 12 hours
  // before the first launch.
  fn upgrade(take old: DayV1) -> Day {
    var base = old.base
    cutoff = base.settings.first_launch - 12 * 60
    for _, edit parcel in base.parcels {
      if parcel.packed_at is some(minute) and minute < cutoff {
        parcel.packed_at = minute + clock.minutes_in_day
      }
    }

    Day { base, plan: old.plan }
  }
}

data DayV1 { base: Base, plan: Plan }
  where plan.slots.all(filled => filled.map(pairing => has_parts(base, pairing)) else true),
    base.launches.all(launched => is_in_place(base, plan, launched))

pub DayV1 is Json

// A launched flight keeps its parts, and has its slot and its parcel to itself.
fn is_in_place(base: Base, plan: Plan, launched: Launch) -> Bool {
  (slot, parcel) = (launched.slot, launched.pairing.parcel)

  has_parts(base, launched.pairing)
    and slot < plan.slots.size
    and plan.slots[slot] is none
    and plan.slot_of(parcel) is none
    and base.launches.count(it => it.slot == slot or it.pairing.parcel == parcel) == 1
    and launched.launches_at == base.settings.launch_time(slot)
    and launched.last_recorded_at() <= base.now()
}

pub fn has_parts(base: Base, pairing: Pairing) -> Bool {
  base.parcels.has(pairing.parcel)
    and base.aircraft.has(pairing.aircraft)
    and base.batteries.has(pairing.battery)
}

// Why a change to the day isn't made.
pub type Refusal =
  | closed_slot(slot: Int)
  | before_record(minute: Int)
  | not_ready
  | not_landed(Launch)
  | not_in_air
  | not_after_launch(minute: Int)
  | no_landing
  | launched_again(Launch)
  | has_flown(Launch)
  | still_in_air(Launch)
  | slot_times_fixed
  | too_few_slots(needed: Int)

pub fn Day.set_now(edit self, minute: Int) {
  claim succeeds == every it in old @base.launches {
    it.launches_at <= minute and (it.landing?.at else minute) <= minute
  }

  claim if succeeds { now_of(@base) == minute }
  claim @base.launches == old @base.launches

  if @base.launches.map(it => it.last_recorded_at()).max() is some(latest) and minute < latest {
    fail Refusal.before_record(latest)
  }

  if minute != @base.now() { @base.moved_now = minute }
}

// The pairing is the one that the dispatcher saw in the slot, which another tab may have changed.
pub fn Day.launch(edit self, slot: Int, pairing: Pairing) {
  spec is_ready = flies(old @base, old @plan.slots, slot) and old @plan.slots[slot] == pairing
  spec is_away = any it in old @base.launches {
    it.landing is none
      and (it.pairing.aircraft == pairing.aircraft or it.pairing.battery == pairing.battery)
  }

  claim succeeds == (is_ready and not is_away)
  claim if fails { identical(self, old self) }

  // No battery leaves before it has landed, cooled and charged, nor any aircraft before it has
  // landed and turned around.
  spec minute = readiness.launch(old @base, slot)
  claim every earlier in old @base.launches {
    if succeeds { is_done_with(old @base, earlier, pairing, minute) }
  }

  claim if succeeds { has_made_up_reading(old @base, pairing.battery, minute) }
  claim if succeeds {
    now_of(@base) == minute
      and @base.launches.last() is some(added)
      and @base.launches == old @base.launches + [added]
      and leaves_as_estimated(old @base, slot, pairing, added)
  }

  planned = flight_in(forecast(@base, @plan), slot) else fail Refusal.not_ready
  if not planned.is_ready() or planned.pairing != pairing { fail Refusal.not_ready }
  if @base.launches.first_where(it => it.is_in_air() and it.shares_parts_with(pairing))
      is some(away) {
    fail Refusal.not_landed(away)
  }

  proof ready_has_waited(@base, @plan.slots, slot, pairing)

  // The earlier flights that haven't left have now missed their slots, so they wear nothing.
  flight = assess(@base, [], slot, pairing)
  if flight.launches_at > @base.now() { @base.moved_now = flight.launches_at }
  @plan = @plan.without(it => it.parcel == pairing.parcel)
  @base.launches.push(Launch {
    slot,
    pairing,
    capacity: flight.capacity,
    energy: flight.energy,
    launches_at: flight.launches_at,
    delivers_at: flight.delivers_at,
    due_at: flight.lands_at,
  })
}

spec fn leaves_as_estimated(base: Base, slot: Int, pairing: Pairing, added: Launch) -> Bool {
  added.slot == slot
    and added.pairing == pairing
    and added.launches_at == readiness.launch(base, slot)
    and added.delivers_at == delivery(base, slot, pairing)
    and added.due_at == readiness.landing(base, slot, pairing)
    and added.energy == energy_of(base, pairing)
    and added.capacity == capacity_left(base, pairing.battery)
    and is_above_reserve(base, added.capacity, added.energy)
    and added.landing is none
}

// They're the same flights with the same figures, and only this slot's landing can differ.
spec fn differ_by_landing(before: [Launch], after: [Launch], slot: Int) -> Bool {
  after.size == before.size and every index, was in before {
    after[index] == was or (was.slot == slot and has_same_figures(was, after[index]))
  }
}

spec fn has_same_figures(was: Launch, now: Launch) -> Bool {
  (now.slot, now.pairing, now.capacity, now.energy)
      == (was.slot, was.pairing, was.capacity, was.energy)
    and (now.launches_at, now.delivers_at, now.due_at)
      == (was.launches_at, was.delivers_at, was.due_at)
}

pub fn Day.land(edit self, slot: Int, landing: Landing) {
  claim differ_by_landing(old @base.launches, @base.launches, slot)
  claim if succeeds {
    now_of(@base) == max(now_of(old @base), landing.at)
      and any it in @base.launches { it.slot == slot and it.landing == landing }
  }

  index =
    @base.launches.find_where(it => it.slot == slot and it.is_in_air()) else fail Refusal.not_in_air
  launches_at = @base.launches[index].launches_at
  if landing.at <= launches_at { fail Refusal.not_after_launch(launches_at) }
  if landing.at > @base.now() { @base.moved_now = landing.at }
  @base.launches[index].landing = landing
}

pub fn Day.take_back_landing(edit self, slot: Int) {
  claim differ_by_landing(old @base.launches, @base.launches, slot)
  claim now_of(@base) == now_of(old @base)

  // No later launch is left relying on a landing that's no longer recorded.
  claim every index, was in old @base.launches {
    every later in old @base.launches {
      if later.slot > was.slot
          and (later.pairing.aircraft == was.pairing.aircraft
            or later.pairing.battery == was.pairing.battery) {
        @base.launches[index] == was
      }
    }
  }

  index = @base.launches.find_where(it => it.slot == slot and not it.is_in_air())
    else fail Refusal.no_landing
  pairing = @base.launches[index].pairing
  next = @base.launches.first_where(it => it.slot > slot and it.shares_parts_with(pairing))
  if next is some(launched) { fail Refusal.launched_again(launched) }
  @base.launches[index].landing = none
}

// Its landing has to be taken back first. Neither of its parts can launch again without one.
pub fn Day.take_back_launch(edit self, slot: Int) {
  claim every it in old @base.launches { it.slot == slot or @base.launches.has(it) }
  claim now_of(@base) == now_of(old @base)

  index =
    @base.launches.find_where(it => it.slot == slot and it.is_in_air()) else fail Refusal.not_in_air
  launched = @base.launches.remove(index)
  @plan = @plan.filling(slot, launched.pairing)
}

pub fn Day.record_reading(edit self, id: BatteryId, charge: Percent) {
  require @base.batteries.has(id)
  claim succeeds
    == every it in old @base.launches { it.pairing.battery != id or it.landing is not none }
  claim if fails { identical(self, old self) }

  // It's the one that counts from now on.
  claim if succeeds {
    latest_reading(@base, id) is some(reading)
      and (reading.at, reading.charge) == (now_of(old @base), charge)
      and is_unflown_since(@base, id, reading)
  }

  // Nothing else changes, so no battery's wear does, nor any launched flight's record.
  claim identical(self, Day { ..old self, base: Base { ..old @base, readings: @base.readings } })
  claim every other: BatteryId {
    capacity_left(@base, other) == capacity_left(old @base, other)
      and (other == id or @base.readings.get(other) == old @base.readings.get(other))
  }

  @refuse_if_away(id)
  now = @base.now()
  edit readings = @base.readings.get_or_insert(id, [])

  // There are later ones if Now has been set back.
  readings.retain(it => it.at < now)
  readings.push(Reading { at: now, charge })
}

// A battery can't be read until it has landed.
pub fn Day.refuse_if_away(self, id: BatteryId) {
  if @base.launches.first_where(it => it.is_in_air() and it.pairing.battery == id) is some(away) {
    fail Refusal.still_in_air(away)
  }
}

pub fn Day.change_settings(edit self, settings: Settings, slot_count: SlotCount) {
  moves_slots = settings.first_launch != @base.settings.first_launch
    or settings.slot_minutes != @base.settings.slot_minutes
  if moves_slots and not @base.launches.is_empty() { fail Refusal.slot_times_fixed }
  last_launched = @base.launches.map(it => Int(it.slot)).max() else 0
  needed = max(last_launched, @plan.slots.find_last_where(filled => filled is not none) else 0) + 1
  if slot_count < needed { fail Refusal.too_few_slots(needed) }
  @plan = @plan.resized(slot_count) else panic("no filled slot is cut off")
  @base.settings = settings
}

pub fn Day.fill_slot(edit self, slot: Int, pairing: Pairing) {
  claim fills_no_closed_slot(@base, old @plan, @plan)

  if not @base.is_open(slot) { fail Refusal.closed_slot(slot) }
  @plan = @plan.filling(slot, pairing)
}

// A flight that's in the other slot trades places with it.
pub fn Day.move_flight(edit self, from: Int, to: Int) {
  claim fills_no_closed_slot(@base, old @plan, @plan)

  if from == to { return }
  if not @base.is_open(to) { fail Refusal.closed_slot(to) }
  if @plan.slots[to] is not none and not @base.is_open(from) { fail Refusal.closed_slot(from) }
  @plan = @plan.exchanging(from, to)
}

fn next_id(used: [Int]) -> Int { (used.max() else 0) + 1 }

// With no id, each of these three adds a new one.
pub fn Day.save_parcel(edit self, id: ParcelId?, parcel: Parcel) {
  unused = ParcelId(next_id(@base.parcels.map((used, _) => Int(used))))
  @base.parcels[id else unused] = parcel
}

pub fn Day.save_aircraft(edit self, id: AircraftId?, aircraft: Aircraft) {
  unused = AircraftId(next_id(@base.aircraft.map((used, _) => Int(used))))
  @base.aircraft[id else unused] = aircraft
}

pub fn Day.save_battery(edit self, id: BatteryId?, battery: Battery) {
  unused = BatteryId(next_id(@base.batteries.map((used, _) => Int(used))))
  @base.batteries[id else unused] = battery
}

pub fn Day.take_off_board(edit self, id: ParcelId) {
  @plan = @plan.without(pairing => pairing.parcel == id)
}

pub fn Day.remove_parcel(edit self, id: ParcelId) {
  refuse_if_flown(@base, pairing => pairing.parcel == id)
  @take_off_board(id)
  @base.parcels.retain((other, _) => other != id)
}

pub fn Day.remove_aircraft(edit self, id: AircraftId) {
  refuse_if_flown(@base, pairing => pairing.aircraft == id)
  @plan = @plan.without(pairing => pairing.aircraft == id)
  @base.aircraft.retain((other, _) => other != id)
}

pub fn Day.remove_battery(edit self, id: BatteryId) {
  refuse_if_flown(@base, pairing => pairing.battery == id)
  @plan = @plan.without(pairing => pairing.battery == id)
  @base.batteries.retain((other, _) => other != id)
  @base.readings.retain((other, _) => other != id)
}

fn refuse_if_flown(base: Base, matches: fn(Pairing) -> Bool) {
  if base.launches.first_where(it => matches(it.pairing)) is some(launched) {
    fail Refusal.has_flown(launched)
  }
}

// What will still be flying, cooling, charging or turning around at the next day's first launch.
pub data Stragglers { batteries: List<BatteryId>, aircraft: List<AircraftId> }

pub fn stragglers(base: Base) -> Stragglers {
  spec next_launch = base.settings.first_launch + 24 * 60
  claim every id, _ in base.batteries {
    result.batteries.has(id) != is_refilled(base, id, next_launch)
  }

  claim every flight in base.launches {
    if has_parts(base, flight.pairing)
        and real_landing(base, flight) + base.settings.turnaround_minutes > next_launch {
      result.aircraft.has(flight.pairing.aircraft)
    }
  }

  dawn = clock.a_day_after(base.settings.first_launch)
  flown = launched_flights(base)
  batteries = base.batteries.keys().filter(id => charging.full_at(base, id) > dawn)
  latest_landing = dawn - base.settings.turnaround_minutes
  aircraft = base.aircraft.keys().filter(id => {
    flown.any(it => it.pairing.aircraft == id and it.lands_at > latest_landing)
  })

  Stragglers { batteries, aircraft }
}

// Parcels that were launched are taken as delivered, and the rest wait for the new day. By then
// the batteries have charged overnight, and a parcel is packed unless that's still to come.
// Stragglers are taken out of service.
pub fn Day.start_next(edit self) {
  // The new day forgets the old one's flights, so all that's in service has to be done with them.
  claim every flight in old @base.launches {
    if succeeds {
      is_over_by(old @base, flight, @base, @base.settings.first_launch + 24 * 60)
    }
  }

  claim every id, _ in old @base.batteries {
    if succeeds and @base.batteries.get(id)?.is_in_service == true {
      is_refilled(old @base, id, @base.settings.first_launch + 24 * 60)
    }
  }

  // No parcel can leave on the new day before the moment at which it was to be packed.
  claim every id, was in old @base.parcels {
    if succeeds and @base.parcels.get(id) is some(kept) and was.packed_at is some(minute) {
      minute <= max(kept.packed_at else 0, @base.settings.first_launch) + 24 * 60
    }
  }

  claim if succeeds { @base.readings.is_empty() }
  claim succeeds == every it in old @base.launches { it.landing is not none }
  claim every id, _ in old @base.parcels {
    if succeeds { @base.parcels.has(id) == not has_left(old @base, id) }
  }

  @refuse_if_in_air()
  late = stragglers(@base)
  @empty_slots()
  flown = replace(edit @base.launches, [])
  @base.moved_now = none
  @base.readings.clear()
  @base.parcels.retain((id, _) => not flown.any(it => it.pairing.parcel == id))
  dawn = clock.a_day_after(@base.settings.first_launch)
  for _, edit parcel in @base.parcels {
    minute = parcel.packed_by()
    parcel.packed_at = if minute > dawn { minute - clock.minutes_in_day } else { none }
  }

  for _, edit battery in @base.batteries { battery.opening_charge = 100 }
  withdraw(edit @base, late)
}

// The page can't forget a flight until it has landed.
pub fn Day.refuse_if_in_air(self) {
  if @base.launches.first_where(it => it.is_in_air()) is some(away) {
    fail Refusal.still_in_air(away)
  }
}

fn withdraw(edit base: Base, late: Stragglers) {
  claim base.settings == old base.settings and base.parcels == old base.parcels
  claim base.readings == old base.readings
  claim every id in late.batteries { base.batteries.get(id)?.is_in_service != true }
  claim every id in late.aircraft { base.aircraft.get(id)?.is_in_service != true }

  for id in late.batteries { base.batteries[id].is_in_service = false }
  for id in late.aircraft { base.aircraft[id].is_in_service = false }
}

pub fn Day.empty_slots(edit self) { @plan = @plan.without(_ => true) }
