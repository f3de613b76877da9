import ./aircraft { AircraftId }
import ./line_up { line_up }
import ./examples { base_with, crowded_morning, pair, plan_with, routine, urgent }
import ./offers { offer }
import ./trials { every_pairing, first_to_arrive }

test "urgent parcels leave first, and then the farthest" {
  base = base_with([routine(20), routine(70), urgent(10)], [100, 60, 40])

  // Aircraft 1 is turned around by minute 442, in time for the third slot.
  expect fill_empty_slots(base, Plan(16))
    == plan_with([(0, pair(3, 1, 3)), (1, pair(2, 2, 1)), (2, pair(1, 1, 2))])
}

test "a parcel that's out of range is left waiting" {
  expect fill_empty_slots(base_with([urgent(90)], [100]), Plan(16)) == Plan(16)
}

// No routine parcel is added until each of these urgent ones has taken its swap.
fn filled_after_swaps(base: Base, plan: Plan, held: [Int]) -> Plan {
  var swapped = copy plan
  for id in held {
    expect fill_empty_slots(base, swapped) == swapped
    offered = offer(base, swapped, ParcelId(id)) else panic("it could fly")
    swapped = offered.applied_to(swapped)
  }

  fill_empty_slots(base, swapped)
}

test "a routine parcel doesn't take the battery that a held urgent flight needs" {
  base = base_with([urgent(70), routine(60)], [100, 40])
  plan = plan_with([(0, pair(1, 1, 2))])

  // On battery 1, the urgent flight would have it until minute 568, and slot 10 is at 570.
  expect filled_after_swaps(base, plan, [1]) == plan_with([(0, pair(1, 1, 1)), (10, pair(2, 1, 1))])
}

test "a routine parcel doesn't take the spare that the swap for an urgent flight relies on" {
  plan = Plan(3).filling(0, pair(1, 1, 1)).filling(1, pair(2, 2, 3))
  long = each(routine(70), urgent(70))
  base = base_with([routine(20), long, routine(20)], [100, 50, 10])
  expect (fill_empty_slots(base, plan) == plan) == long.is_urgent
}

test "filling adds only ready flights, and neither moves nor holds any other" {
  (base, plan) = crowded_morning(u32(each(0..60)))
  filled = fill_empty_slots(base, plan)
  for slot, pairing in plan.slots { expect pairing is none or filled.slots[slot] == pairing }
  expect held_slots(base, filled) == held_slots(base, plan)
}

fn held_slots(base: Base, plan: Plan) -> List<Int> {
  forecast(base, plan).filter(flight => not flight.is_ready()).map(flight => flight.slot)
}

test "a routine parcel can't cost a held urgent one even a single slot" {
  // From slot 0, the routine parcel would have battery 1 until minute 475, and slot 3 is at 465.
  base = base_with([urgent(70), routine(20)], [100, 10])
  expect filled_after_swaps(base, plan_with([(3, pair(1, 1, 2))]), [1]).slot_of(ParcelId(2)) == 13
}

test "a routine parcel doesn't take one of the three batteries that three held urgent flights need" {
  parcels = [urgent(20), urgent(20), urgent(20), routine(60)]
  base = base_with(parcels, [10, 40, 40, 100], aircraft: 4)
  plan = plan_with([(0, pair(1, 2, 1)), (1, pair(2, 3, 1)), (2, pair(3, 4, 1))])

  // The third urgent flight would have battery 4 until minute 505, and slot 6 is at 510.
  expect filled_after_swaps(base, plan, [1, 2, 3]).slots[6] == pair(4, 1, 4)
}

test "with nothing urgent, a parcel is left waiting only if no pairing could be added for it" {
  var (base, plan) = crowded_morning(u32(each(0..30)))
  for _, edit parcel in base.parcels { parcel.is_urgent = false }
  filled = fill_empty_slots(base, plan)
  for id in waiting_parcels(base, filled) {
    for slot in filled.slots_open_to(id) {
      for pairing in every_pairing(base, id) {
        fuller = filled.filling(slot, pairing)
        expect held_slots(base, fuller) != held_slots(base, filled)
      }
    }
  }
}

test "a routine parcel is promised the first slot after those that waiting urgent ones need" {
  base = base_with([urgent(20), urgent(20), routine(20)], [100, 100, 100])
  plan = plan_with([])
  expect estimate(base, plan, routine_turn(base, plan), ParcelId(3))?.slot == 2
}

test "an urgent parcel that can't go at all keeps no routine one waiting" {
  base = base_with([urgent(90), routine(20)], [100])
  plan = each(Plan(16), plan_with([(5, pair(1, 1, 1))]))
  expect fill_empty_slots(base, plan) == plan.filling(0, pair(2, 1, 1))
}

test "filling and the line-up give each urgent parcel in turn the opening that arrives first" {
  var (base, crowded) = crowded_morning(u32(each(0..60)))
  base.aircraft[AircraftId(1)].airspeed = 200
  plan = crowded.without(pairing => base.parcels[pairing.parcel].is_urgent)
  placed = each(fill_empty_slots(base, plan), line_up(base, plan))
  var so_far = copy plan
  for id in waiting_parcels(base, plan).filter(it => base.parcels[it].is_urgent) {
    best = first_to_arrive(base, so_far, id)
    given = forecast(base, placed).first_where(flight => flight.pairing.parcel == id)
    expect given?.delivers_at == best?.delivers_at and given?.slot == best?.slot
    if given is some(flight) { so_far = so_far.filling(flight.slot, flight.pairing) }
  }
}
