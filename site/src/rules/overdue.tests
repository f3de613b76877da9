import random
import ./autofill { fill_empty_slots, waiting_parcels }
import ./battery { Health }
import ./day { Day }
import ./examples { base_with, drawn_pairing, pair, routine, urgent }
import ./parcel { Parcel, ParcelId }
import ./plan { Pairing }
import ./trials { arrival, every_pairing, ready_parcels, routine_changes }

// The first parcels leave in the first slots, each on its own aircraft and battery.
fn launch_first(edit day: Day, count: Int) {
  for id in 1..=count {
    day.fill_slot(id - 1, pair(id, id, id))
    day.launch(id - 1, pair(id, id, id))
  }
}

// One or two short trips have left, and are overdue. The rest are carelessly planned.
fn late_morning(seed: u32) -> (Base, Plan) {
  var dice = random.new(seed)
  away = 1 + dice.below(2)
  parcels = List.filled_by(away + 3 + dice.below(3), index => Parcel {
    ..routine(if index < away { 5 } else { 10 + 10 * dice.below(5) }),
    is_urgent: dice.below(2) == 0,
    packed_at: if index >= away and dice.below(3) == 0 { 480 + 15 * dice.below(4) } else { none },
  })

  healths: List<Health> = List.filled_by(3 + dice.below(3), _ => 50 + 10 * dice.below(6))
  var day = Day { base: base_with(parcels, healths, aircraft: 4), plan: Plan(11) }
  for _, edit aircraft in day.base.aircraft { aircraft.airspeed = [100, 100, 200][dice.below(3)] }
  launch_first(edit day, away)

  day.set_now(445)
  for id in away + 1..=parcels.size {
    if dice.below(4) == 0 { continue }
    day.fill_slot(2 + dice.below(9), drawn_pairing(day.base, id, edit dice))
  }

  (day.base, day.plan)
}

fn parts_away(base: Base, pairing: Pairing) -> Int {
  base.launches.count(it => it.pairing.aircraft == pairing.aircraft)
    + base.launches.count(it => it.pairing.battery == pairing.battery)
}

fn parts_given(base: Base, plan: Plan, id: ParcelId) -> Int? {
  parts_away(base, try plan.slots[try plan.slot_of(id)])
}

// The fewest overdue parts with which a parcel could arrive by a minute, holding no other flight.
fn parts_needed(base: Base, plan: Plan, id: ParcelId, minute: Int) -> Int? {
  hoped_for = ready_parcels(base, plan) + [id]
  var counts = List<Int>()
  for slot in plan.slots_open_to(id) {
    for pairing in every_pairing(base, id) {
      ready = forecast(base, plan.filling(slot, pairing)).filter(it => it.is_ready())
      if hoped_for.all(parcel => ready.any(it => it.pairing.parcel == parcel))
          and ready.any(it => it.slot == slot and it.delivers_at <= minute) {
        counts.push(parts_away(base, pairing))
      }
    }
  }

  counts.min()
}

test "after a routine change, no urgent parcel has or needs more of what's overdue" {
  set_time_limit(120s)
  batch = each(0..20)
  for seed in batch * 40..(batch + 1) * 40 {
    (base, plan) = late_morning(u32(seed))
    for (before, after) in routine_changes(base, plan) {
      for id in base.parcels.keys().filter(it => base.parcels[it].is_urgent) {
        expect (parts_given(base, after, id) else 0) <= (parts_given(base, before, id) else 0)
        minute = arrival(base, before, id) else continue
        needed = parts_needed(base, before, id, minute) else panic("it could arrive by then")
        expect parts_needed(base, after, id, minute) is some(now) and now <= needed
      }
    }
  }
}

test "filling gives each urgent parcel as little of what's overdue as it could arrive as soon with" {
  (base, plan) = late_morning(u32(each(0..200)))
  flights = forecast(base, fill_empty_slots(base, plan))
  var so_far = copy plan
  for id in waiting_parcels(base, plan).filter(it => base.parcels[it].is_urgent) {
    given = flights.first_where(it => it.pairing.parcel == id) else continue
    expect parts_away(base, given.pairing) == parts_needed(base, so_far, id, given.delivers_at)
    so_far = so_far.filling(given.slot, given.pairing)
  }
}

test "filling leaves a spare battery for each urgent flight that has an overdue one" {
  spares = each(2, 3)
  parcels = [routine(5), routine(5), urgent(50), urgent(50), routine(50)]
  healths: List<Health> = List.filled(2 + spares, 100)
  var day = Day { base: base_with(parcels, healths, aircraft: 5), plan: Plan(7) }
  launch_first(edit day, 2)

  // Both overdue batteries are taken to be full by slot 4, and the urgent flights have them.
  day.set_now(445)
  for id in 3..=4 { day.fill_slot(id + 1, pair(id, id, id - 2)) }
  expect waiting_parcels(day.base, fill_empty_slots(day.base, day.plan)).size == 3 - spares
}
