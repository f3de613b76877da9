// The checks compare two lists of flights, and harm.stet compares two plans. These lemmas show that
// the two agree.
part of harm_checks

proof fn ready_flights_agree(
  base: Base,
  plan: Plan,
  before: [Flight],
  changed: Plan,
  after: [Flight],
) {
  require is_forecast(base, plan, before), is_forecast(base, changed, after)
  claim keeps_ready_flights(before, after) == holds_no_ready_parcel(base, plan, changed)

  // A parcel is ready in the slots just when it's on a ready flight.
  prove every parcel: ParcelId {
    is_ready(base, plan.slots, parcel) == is_on_ready_flight(before, parcel)
  }

  // The same goes for the changed plan.
  prove every parcel: ParcelId {
    is_ready(base, changed.slots, parcel) == is_on_ready_flight(after, parcel)
  }
}

proof fn urgent_times_agree(
  base: Base,
  plan: Plan,
  before: [Flight],
  changed: Plan,
  after: [Flight],
) {
  require is_forecast(base, plan, before), is_forecast(base, changed, after)
  claim keeps_urgent_times(before, after) == harm.delays_no_urgent_flight(base, plan, changed)
}
