// The morning in four figures.
import ../board
import ../rules/clock

pub view Summary() {
  live ready = board.flights.filter(flight => flight.is_ready())
  live held = board.flights.size - @ready.size
  live urgent = board.base.parcels.count((_, parcel) => parcel.is_urgent)
  live urgent_ready = @ready.count(flight => flight.is_urgent)
  live last_landing = @ready.map(flight => flight.lands_at).max()

  <dl class="summary">
    <div><dt>"Parcels ready"</dt><dd>"{@ready.size} of {board.base.parcels.size}"</dd></div>
    <div>
      <dt>"Urgent ready"</dt>
      <dd class.danger={@urgent_ready < @urgent}>"{@urgent_ready} of {@urgent}"</dd>
    </div>
    <div><dt>"Flights held"</dt><dd class.danger={@held > 0}>"{@held}"</dd></div>
    <div><dt>"Last landing"</dt><dd>{@last_landing.map(clock.text) else "None"}</dd></div>
  </dl>
}
