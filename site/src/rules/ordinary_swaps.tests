import ./examples { base_with, crowded_morning, pair, plan_with, routine, urgent }
import ./autofill { fill_empty_slots }
import ./battery

fn after_ordinary_swap(base: Base, plan: Plan, parcel: Int) -> Plan? {
  ordinary_swap(base, plan, ParcelId(parcel)).map(swap => swap.applied_to(plan))
}

test "a short trip hands the only fit battery to the long one, and takes the weakest that will do" {
  base = base_with([routine(20), routine(70)], [100, 60, 40, 10])
  plan = plan_with([(0, pair(1, 1, 1)), (1, pair(2, 2, each(1, 4)))])
  expect after_ordinary_swap(base, plan, 2) == plan_with([(0, pair(1, 1, 3)), (1, pair(2, 2, 1))])
}

test "a short trip gives up the only battery fit for a parcel that has no slot" {
  base = base_with([routine(20), routine(70)], [100, 60])
  expect after_ordinary_swap(base, plan_with([(0, pair(1, 1, 1))]), 2)
    == plan_with([(0, pair(1, 1, 2))])
}

test "a flight whose aircraft is away gets another, and keeps its battery and its slot" {
  base = base_with([routine(20), routine(20)], [100, 100, 40])
  plan = plan_with([(0, pair(1, 1, 1)), (1, pair(2, 1, 2))])
  expect after_ordinary_swap(base, plan, 2) == plan_with([(0, pair(1, 1, 1)), (1, pair(2, 2, 2))])
}

test "a routine parcel waits for the battery of an urgent one" {
  base = base_with([urgent(20), routine(70)], [100])
  plan = plan_with([(0, pair(1, 1, 1)), (1, pair(2, 2, 1))])
  expect after_ordinary_swap(base, plan, 2) == plan_with([(0, pair(1, 1, 1)), (4, pair(2, 2, 1))])
}

test "an urgent parcel doesn't wait for the battery of a routine one, though that moves less" {
  base = base_with([routine(20), urgent(70)], [100])
  plan = plan_with([(0, pair(1, 1, 1)), (1, pair(2, 2, 1))])
  expect after_ordinary_swap(base, plan, 2) == plan_with([(11, pair(1, 1, 1)), (1, pair(2, 2, 1))])
  expect after_ordinary_swap(base, plan.resized(11) else panic("it fits"), 2) is none
}

test "a routine flight isn't given the battery that a waiting urgent parcel needs" {
  plan = Plan(2).filling(0, pair(1, 1, 2))
  expect after_ordinary_swap(base_with([routine(60), routine(60)], [100, 40]), plan, 1) is not none
  expect after_ordinary_swap(base_with([routine(60), urgent(60)], [100, 40]), plan, 1) is none
}

test "taking every ordinary swap comes to an end, with no parcel lost and no urgent one later" {
  (base, first) = crowded_morning(u32(each(0..60)))
  var plan = first, taken = 0
  while next_ordinary_swap(base, plan) is some(swap) {
    plan = swap.applied_to(plan)
    taken += 1
    expect taken < 20
  }

  for id, parcel in base.parcels {
    expect (plan.slot_of(id) is none) == (first.slot_of(id) is none)
    if parcel.is_urgent {
      expect (plan.slot_of(id) else 0) <= (first.slot_of(id) else 0)
    }
  }
}

fn next_ordinary_swap(base: Base, plan: Plan) -> Swap? {
  for id, _ in base.parcels {
    if is_on_ready_flight(forecast(base, plan), id) { continue }
    if ordinary_swap(base, plan, id) is some(swap) { return swap }
  }

  none
}

test "a routine flight isn't given the spare that the swap for an urgent one relies on" {
  // The long flight can go only if the first one moves to battery 2, which the last also wants.
  plan = Plan(3).filling(0, pair(1, 1, 1)).filling(1, pair(2, 2, 3)).filling(2, pair(3, 3, 3))
  healths: List<battery.Health> = [100, 50, 10]
  expect after_ordinary_swap(base_with([routine(20), routine(70), routine(20)], healths), plan, 3)
    is not none
  expect after_ordinary_swap(base_with([routine(20), urgent(70), routine(20)], healths), plan, 3)
    is none
}

test "a routine flight isn't given one of the two batteries that two waiting urgent parcels need" {
  parcels = [urgent(60), urgent(60), routine(60)]
  plan = plan_with([(2, pair(3, 3, 1))])

  // The first urgent parcel would have battery 2 until minute 549, and slot 9 is at 555.
  expect after_ordinary_swap(base_with(parcels, [40, 100, 100]), plan, 3)
    == plan_with([(9, pair(3, 3, 2))])
  expect after_ordinary_swap(base_with(parcels, [40, 100, 100, 100]), plan, 3)
    == plan_with([(2, pair(3, 3, 2))])
}

fn urgent_deliveries_after_filling(base: Base, plan: Plan) -> Map<ParcelId, Int> {
  flights = forecast(base, fill_empty_slots(base, plan))
  Map.of(
    flights.filter(it => it.is_urgent and it.is_ready()),
    it => (it.pairing.parcel, it.delivers_at),
  )
}

test "no urgent parcel arrives later because a routine one's swap was taken before filling" {
  (base, crowded) = crowded_morning(u32(each(0..60)))
  plan = crowded.without(pairing => base.parcels[pairing.parcel].is_urgent)
  for id, _ in base.parcels {
    if base.parcels[id].is_urgent or is_on_ready_flight(forecast(base, plan), id) { continue }
    swap = ordinary_swap(base, plan, id) else continue
    after = urgent_deliveries_after_filling(base, swap.applied_to(plan))
    for parcel, was in urgent_deliveries_after_filling(base, plan) {
      expect after.get(parcel) is some(now) and now <= was
    }
  }
}

test "a waiting parcel's swap leaves it fewer clashes, and the board fewer too" {
  (base, crowded) = crowded_morning(u32(each(0..100)))
  plan = crowded.without(pairing => base.parcels[pairing.parcel].distance > 40)
  before = clashes(base, plan, forecast(base, plan))
  for id in autofill.waiting_parcels(base, plan) {
    changed = after_ordinary_swap(base, plan, Int(id)) else continue
    after = clashes(base, changed, forecast(base, changed))
    expect after.size < before.size
    expect after.count(it => it.long_parcel == id) < before.count(it => it.long_parcel == id)
  }
}

test "an urgent parcel's swap doesn't hand a routine flight the battery that other urgent ones need" {
  base = base_with([routine(20), urgent(70), urgent(40), urgent(40)], [100, 60, 60], aircraft: 4)
  plan = plan_with([(2, pair(1, 3, 1)), (3, pair(2, 4, 1))])
  swapped = after_ordinary_swap(base, plan, 2) else panic("the routine flight can go later")

  // The two that are waiting leave in the first two slots, on batteries 2 and 3.
  expect urgent_deliveries_after_filling(base, swapped).values() == [444, 459, 507]
}

test "a routine parcel isn't given one of the two spares that two urgent parcels' swaps need" {
  // Each urgent flight needs a 20 km trip to move to a spare, and both swaps name battery 3.
  parcels = [routine(30), routine(20), routine(20), urgent(70), urgent(70)]
  base = base_with(parcels, [100, 100, 30, 50, 10], aircraft: 5)
  plan = Plan(5)
    .filling(1, pair(2, 2, 1))
    .filling(2, pair(3, 3, 2))
    .filling(3, pair(4, 4, 5))
    .filling(4, pair(5, 5, 5))
  held = plan.filling(0, pair(1, 1, 5))
  expect after_ordinary_swap(base, held, 1) is none and fill_empty_slots(base, plan) == plan

  var changed = each(held, plan)
  for parcel in [4, 5] {
    changed = after_ordinary_swap(base, changed, parcel) else panic("it has a spare")
  }

  expect urgent_deliveries_after_filling(base, changed).values() == [507, 522]
}

test "a routine parcel has no swap while that could make an urgent parcel's a slower one" {
  // The urgent parcel is offered slot 0, but would be offered slot 1 if that were empty.
  base = base_with([routine(30), routine(30), routine(70), urgent(10)], [100, 45, 10], aircraft: 4)
  plan = Plan(8)
    .filling(1, pair(1, 2, 3))
    .filling(2, pair(2, 3, 2))
    .filling(4, pair(3, 4, 1))
    .filling(5, pair(4, 1, 1))
  expect after_ordinary_swap(base, plan, 1) is none
  swapped = after_ordinary_swap(base, plan, 4) else panic("the urgent parcel has a swap")
  expect swapped == plan.filling(0, pair(4, 1, 1))

  // The routine flight can leave slot 1 once the urgent one has had its swap.
  expect after_ordinary_swap(base, swapped, 1) == swapped.filling(7, pair(1, 2, 2))
}

test "a swap doesn't hide a waiting parcel's warning by moving the short trip to the last slot" {
  // Wherever the short trip is, there's no time for both trips on the one battery.
  base = base_with([routine(20), each(routine(70), urgent(70))], [100])
  expect after_ordinary_swap(base, Plan(4).filling(0, pair(1, 1, 1)), 2) is none
}

test "a swap has no step for a flight that it leaves as it is" {
  base = base_with([routine(40), routine(20), routine(60)], [70, 100], aircraft: 1)
  plan = Plan(7).filling(1, pair(1, 1, 2)).filling(3, pair(2, 1, 2)).filling(6, pair(3, 1, 2))
  expect ordinary_swap(base, plan, ParcelId(3))?.changes
    == [swaps.Change { slot: 1, pairing: pair(1, 1, 1) }]
}

test "a flight that has missed its slot doesn't trade it with another held one" {
  // The last parcel is out of range, so it's held wherever it is.
  var base = base_with([routine(20), routine(90)], [100])
  base.moved_now = 425
  expect after_ordinary_swap(base, Plan(2).filling(0, pair(1, 1, 1)).filling(1, pair(2, 2, 1)), 1)
    is none
}
