import ./rules/examples { base_with, crowded_morning, pair, plan_with, routine }
import ./rules/plan { Plan }

fn shown(base: Base, plan: Plan) -> List<Trouble> {
  flights = forecast.forecast(base, plan)
  troubles(base, plan, flights, clashes.clashes(base, plan, flights))
}

test "a parcel with no slot is warned of, though no flight is held" {
  base = base_with([routine(20), routine(70)], [100, 60])
  found = shown(base, plan_with([(0, pair(0, 0, 0))]))
  expect found.map(trouble => trouble.title) == ["Km 70 is waiting for a battery"]
  expect found[0].clashes == [
    "Km 20 (20 km) takes B0, the only battery fit for Km 70 (70 km) at 07:15. "
      + "It isn't full again until 07:55.",
  ]
}

test "each held flight, each clash and each emergency is shown once, under its own parcel" {
  (base, plan) = crowded_morning(u32(each(0..40)))
  flights = forecast.forecast(base, plan)
  all = shown(base, plan)
  for id, _ in base.parcels {
    is_held = flights.any(flight => flight.pairing.parcel == id and not flight.is_ready())
    clash_count = clashes.clashes(base, plan, flights).count(clash => clash.long_parcel == id)
    own = all.filter(trouble => trouble.parcel == id)
    is_emergency =
      not is_held and clash_count == 0 and offers.offer(base, plan, id) is some(:last_resort(_))
    expect own.size == if is_held or clash_count > 0 or is_emergency { 1 } else { 0 }
    expect own.all(
      it => it.reason.is_empty() != (is_held or is_emergency) and it.clashes.size == clash_count
    )
  }
}
