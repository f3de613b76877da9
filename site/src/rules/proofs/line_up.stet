// The check compares lists of flights, and its claim compares plans. The two agree.
part of line_up

proof fn arrivals_agree(
  base: Base,
  lined_up: Plan,
  before: [Flight],
  changed: Plan,
  flights: [Flight],
  relined: Plan,
  after: [Flight],
) {
  require is_forecast(base, lined_up, before), is_forecast(base, changed, flights)
  require is_forecast(base, relined, after)
  claim keeps_arrivals(before, flights, after) == arrives_as_soon(base, lined_up, changed, relined)

  prove every was in before {
    parcel = was.pairing.parcel
    is_ready(base, changed.slots, parcel) == is_on_ready_flight(flights, parcel)
      and arrives_by(after, parcel, was.delivers_at)
        == delivers_by(base, relined, parcel, was.delivers_at)
  }
}
