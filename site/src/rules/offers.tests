import ./examples { base_with, crowded_morning, pair, plan_with, routine, urgent }
import ./trials { ready_parcels }

test "a last resort is offered only when there's no ordinary swap" {
  base = base_with([routine(20), urgent(70)], [100])
  plan = plan_with([(0, pair(1, 1, 1)), (1, pair(2, 2, 1))])

  // The routine flight can wait for the battery until slot 11, if the board has one.
  expect offer(base, plan, ParcelId(2)) is some(:ordinary_swap(_))
  expect offer(base, plan.resized(11) else panic("it fits"), ParcelId(2))
    == Offer.last_resort(LastResort { slot: 1, pairing: pair(2, 2, 1), sent_back: [ParcelId(1)] })
}

fn next_offer(base: Base, plan: Plan) -> Offer? {
  ready = ready_parcels(base, plan)
  for id, _ in base.parcels {
    if not ready.has(id) and offer(base, plan, id) is some(offered) { return offered }
  }

  none
}

test "taking every offer comes to an end, and no urgent parcel loses its slot or its ready flight" {
  (base, first) = crowded_morning(u32(each(0..60)))
  var plan = first, taken = 0
  while next_offer(base, plan) is some(offered) {
    changed = offered.applied_to(plan)
    for id in base.parcels.keys().filter(it => base.parcels[it].is_urgent) {
      is_placed = offered is :last_resort(resort) and resort.pairing.parcel == id
      expect (changed.slot_of(id) is none) == (plan.slot_of(id) is none and not is_placed)
      expect ready_parcels(base, changed).has(id) or not ready_parcels(base, plan).has(id)
    }

    plan = changed
    taken += 1
    expect taken < 20
  }
}
