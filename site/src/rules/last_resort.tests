import ./aircraft { AircraftId }
import ./day { Day }
import ./examples { base_with, crowded_morning, pair, plan_with, routine, urgent }
import ./parcel { Parcel }
import ./trials { every_pairing, first_to_arrive, ready_parcels, urgent_losses }
import ./battery

fn after_last_resort(base: Base, plan: Plan, parcel: Int) -> Plan? {
  last_resort(base, plan, ParcelId(parcel)).map(resort => resort.applied_to(plan))
}

// Short enough that every set of routine flights can be tried, and with more urgent parcels.
fn hard_morning(seed: Int) -> (Base, Plan) {
  var (base, crowded) = crowded_morning(u32(seed))
  base.parcels[ParcelId(1 + seed % 8)].is_urgent = true
  base.aircraft[AircraftId(1)].airspeed = 130
  var plan = Plan(7)
  for slot, pairing in crowded.slots.filter_map(filled => filled) {
    if slot < 7 { plan = plan.filling((slot + seed) % 7, pairing) }
  }

  (base, plan)
}

fn held_urgent(base: Base, plan: Plan) -> List<Flight> {
  forecast(base, plan).filter(it => it.is_urgent and not it.is_ready())
}

// The plan with these parcels sent back and the pairing put in, if that loses and holds no other.
fn tried(base: Base, plan: Plan, slot: Int, pairing: Pairing, gone: [ParcelId]) -> Plan? {
  rest = plan.without(it => gone.has(it.parcel) or it.parcel == pairing.parcel)
  if rest.slots[slot] is not none { return none }
  changed = rest.filling(slot, pairing)
  ready = ready_parcels(base, changed)
  hoped_for = ready_parcels(base, plan).filter(id => not gone.has(id)) + [pairing.parcel]
  if hoped_for.all(id => ready.has(id)) { changed } else { none }
}

// Less is better. The most prompt is best, then one that sets back no urgent parcel, then one that
// sends nothing back, and then the one that changes least.
fn rank(base: Base, plan: Plan, planned: Flight, changed: Plan) -> (Int, Bool, Bool, Int) {
  now = flight_of(forecast(base, changed), planned.pairing.parcel) else panic("it has a slot")
  is_late = now.launches_at > planned.launches_at or now.delivers_at > planned.delivers_at
  differences = [
    now.slot != planned.slot,
    now.pairing.aircraft != planned.pairing.aircraft,
    now.pairing.battery != planned.pairing.battery,
  ]

  (
    if is_late { now.delivers_at } else { 0 },
    not urgent_losses(base, plan, changed).is_empty(),
    forecast(base, changed).size < forecast(base, plan).size,
    differences.count(differs => differs),
  )
}

fn subsets(ids: [ParcelId]) -> List<List<ParcelId>> {
  last = ids.last() else return [[]]
  subsets(ids[..ids.size - 1]).flat_map(rest => [rest, rest + [last]])
}

// Each plan that a last resort could make of this way: none if it fails with no routine flight on
// the board, and otherwise one for each set of them that has to go back.
fn allowed(base: Base, plan: Plan, slot: Int, pairing: Pairing) -> List<Plan> {
  all = forecast(base, plan).filter(it => not it.is_urgent).map(it => it.pairing.parcel)
  if tried(base, plan, slot, pairing, all) is none { return [] }
  enough = subsets(all).filter(gone => tried(base, plan, slot, pairing, gone) is not none)
  enough
    .filter(gone => not enough.any(fewer => fewer != gone and fewer.all(id => gone.has(id))))
    .filter_map(gone => tried(base, plan, slot, pairing, gone))
}

test "there's a last resort whenever a way exists, and no way is more prompt or does less harm" {
  (base, plan) = hard_morning(each(0..150))
  for planned in held_urgent(base, plan) {
    offered = after_last_resort(base, plan, Int(planned.pairing.parcel))
    for slot in 0..plan.slots.size {
      for pairing in every_pairing(base, planned.pairing.parcel) {
        for other in allowed(base, plan, slot, pairing) {
          expect offered is some(best)
            and rank(base, plan, planned, best) <= rank(base, plan, planned, other)
        }
      }
    }
  }
}

test "a last resort sends back only routine flights, and no ready one that could have stayed" {
  (base, plan) = hard_morning(each(0..150))
  for planned in held_urgent(base, plan) {
    resort = last_resort(base, plan, planned.pairing.parcel) else continue
    (slot, pairing, gone) = (resort.slot, resort.pairing, resort.sent_back)
    expect tried(base, plan, slot, pairing, gone) == resort.applied_to(plan)
    for id in gone {
      expect not base.parcels[id].is_urgent
      if ready_parcels(base, plan).has(id) {
        expect tried(base, plan, slot, pairing, gone.filter(other => other != id)) is none
      }
    }
  }
}

test "a parcel that's routine or ready has no last resort, nor has one that an empty slot serves as soon" {
  base = base_with([routine(70), urgent(20), urgent(70)], [100, 10])
  expect after_last_resort(base, plan_with([(0, pair(1, 1, 2)), (1, pair(2, 2, 1))]), each(1, 2, 3))
    is none
}

test "a routine flight goes back if its wear alone would leave the battery too weak" {
  var base = base_with([routine(10), urgent(75)], [100])
  base.batteries[battery.BatteryId(1)].rated = 976
  expect after_last_resort(base, plan_with([(0, pair(1, 1, 1)), (8, pair(2, 2, 1))]), 2)
    == plan_with([(8, pair(2, 2, 1))])
}

test "a held routine flight stays, unless it would then fly on the battery that was freed" {
  base = base_with([routine(20), routine(20), Parcel { ..urgent(70), packed_at: 450 }], [100, 10])
  its_battery = each(1, 2)
  held = (1, pair(2, 2, its_battery))
  wanted = (2, pair(3, 3, 1))
  expect after_last_resort(base, plan_with([(0, pair(1, 1, 1)), held, wanted]), 3)
    == plan_with(if its_battery == 1 { [wanted] } else { [held, wanted] })
}

test "a released routine flight goes back only if it would take what urgent parcels need" {
  // Sending back the first flight frees aircraft 1 for the second, which then takes battery 2.
  waiting = each(0, 1, 2)
  late = Parcel { ..urgent(40), packed_at: 450 }
  parcels = [routine(40), routine(40), Parcel { ..late, distance: 70 }] + List.filled(waiting, late)
  base = base_with(parcels, [100, 60, 60], aircraft: 4)
  released = (1, pair(2, 1, 2))
  wanted = (2, pair(3, 2, 1))
  expect after_last_resort(base, plan_with([(0, pair(1, 1, 1)), released, wanted]), 3)
    == plan_with(if waiting == 2 { [wanted] } else { [released, wanted] })
}

test "a parcel that needs only a later slot gets it, though the board wouldn't work without routine flights" {
  // Without the routine flight, parcel 2 would fly, and take its aircraft from parcel 3.
  late = Parcel { ..urgent(10), packed_at: 480 }
  base = base_with([routine(20), urgent(20), urgent(20), late], [100, 100, 20])
  others = [(0, pair(1, 1, 1)), (1, pair(2, 2, 1)), (2, pair(3, 2, 2))]
  expect after_last_resort(base, plan_with(others + [(3, pair(4, 3, 3))]), 4)
    == plan_with(others + [(4, pair(4, 3, 3))])
}

// The earliest flight has left if it could, and an urgent parcel has just come in.
fn emergency_morning(seed: Int) -> (Base, Plan) {
  (base, plan) = hard_morning(seed)
  var day = Day { base, plan }
  day.base.parcels[ParcelId(9)].is_urgent = true
  if forecast(base, plan).first_where(it => it.is_ready()) is some(first) and seed % 3 > 0 {
    day.launch(first.slot, first.pairing)
  }

  day.set_now(day.base.now() + seed % 2)
  (day.base, day.plan)
}

test "a waiting parcel has a last resort just when a way is sooner than any empty slot, and none is better" {
  (base, plan) = emergency_morning(each(0..150))
  parcel = ParcelId(9)
  to_beat = first_to_arrive(base, plan, parcel)?.delivers_at else Int.max_value()
  merit = after_last_resort(base, plan, 9).map(best => waiting_rank(base, plan, best))
  expect has_sooner_way(base, plan, parcel) == (merit is not none)
  expect merit.map(it => it.0 < to_beat) else true
  for slot in 0..plan.slots.size {
    for pairing in every_pairing(base, parcel) {
      for other in allowed(base, plan, slot, pairing) {
        rival = waiting_rank(base, plan, other)
        if rival.0 < to_beat { expect merit is some(best) and best <= rival }
      }
    }
  }
}

fn waiting_rank(base: Base, plan: Plan, changed: Plan) -> (Int, Bool) {
  flight = flight_of(forecast(base, changed), ParcelId(9)) else panic("it has a slot")
  (flight.delivers_at, not urgent_losses(base, plan, changed).is_empty())
}

test "a waiting parcel that takes a routine flight's slot leaves the other flights their batteries" {
  base = base_with([routine(10), routine(10), urgent(20)], [40, 100, 50])
  later = (1, pair(2, 2, 1))
  expect after_last_resort(base, plan_with([(0, pair(1, 1, 2)), later]), 3)
    == plan_with([(0, pair(3, 1, 3)), later])
}
