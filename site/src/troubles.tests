import ./rules/examples { base_with, crowded_morning, pair, plan_with, routine, tight_morning }
import ./rules/line_up { line_up }
import ./rules/plan { Plan }
import ./rules/trials { arrival, routine_changes }

fn shown(base: Base, plan: Plan) -> List<Trouble> {
  flights = forecast.forecast(base, plan)
  troubles(base, plan, flights, clashes.clashes(base, plan, flights))
}

test "a parcel with no slot is warned of, though no flight is held" {
  base = base_with([routine(20), routine(70)], [100, 60])
  found = shown(base, plan_with([(0, pair(1, 1, 1))]))
  expect found.map(trouble => trouble.title) == ["Km 70 is waiting for a battery"]
  expect found[0].clashes == [
    "Km 20 (20 km) takes B1, the only battery fit for Km 70 (70 km) at 07:15. "
      + "It isn't full again until 07:55.",
  ]
}

test "each held flight, each clash and each emergency is shown once, under its own parcel" {
  (base, plan) = crowded_morning(u32(each(0..40)))
  flights = forecast.forecast(base, plan)
  all = shown(base, plan)
  for id, _ in base.parcels {
    is_held = flights.any(flight => flight.pairing.parcel == id and not flight.is_ready())
    clash_count = clashes.clashes(base, plan, flights).count(clash => clash.long_parcel == id)
    own = all.filter(trouble => trouble.parcel == id)
    is_emergency =
      not is_held and clash_count == 0 and offers.offer(base, plan, id) is some(:last_resort(_))
    expect own.size == if is_held or clash_count > 0 or is_emergency { 1 } else { 0 }
    expect own.all(
      it => it.reason.is_empty() != (is_held or is_emergency) and it.clashes.size == clash_count
    )
  }
}

// The plan that each urgent card's Swap would leave, from the top down.
fn urgent_choices(base: Base, plan: Plan) -> List<(ParcelId, Plan)> {
  shown(base, plan).filter(it => it.is_urgent).filter_map(card => {
    some((card.parcel, (try offers.offer(base, plan, card.parcel)).applied_to(plan)))
  })
}

// When an urgent parcel would arrive: by its own card, by taking the top card each time, and by
// then lining up.
fn prospects(base: Base, plan: Plan, id: ParcelId) -> List<Int?> {
  own = urgent_choices(base, plan).first_where(((parcel, _)) => parcel == id)
  var advised = copy plan
  while urgent_choices(base, advised).first() is some((_, next)) { advised = next }

  [own.map(((_, taken)) => taken) else plan, advised, line_up(base, advised)].map(
    outcome => arrival(base, outcome, id)
  )
}

test "nothing that's done for a routine parcel delays what the urgent cards offer or lead to" {
  set_time_limit(120s)
  batch = each(0..40)
  for seed in batch * 100..(batch + 1) * 100 {
    (base, plan) = tight_morning(u32(seed))
    for (before, after) in routine_changes(base, plan) {
      for id in base.parcels.keys().filter(it => base.parcels[it].is_urgent) {
        later = prospects(base, after, id)
        for index, hoped_for in prospects(base, before, id) {
          if hoped_for is some(was) { expect later[index] is some(now) and now <= was }
        }
      }
    }
  }
}
