// The morning in a few figures. Parcels that have left are counted apart from the rest.
import ../board
import ../rules/clock

pub view Summary() {
  live ready = board.flights.filter(flight => flight.is_ready())
  live held = board.flights.size - @ready.size
  live launched = board.base.launches.size
  live flying = board.base.launches.count(it => it.is_in_air())
  live urgent =
    board.base.parcels.count((id, it) => it.is_urgent and not board.base.has_launched(id))
  live urgent_ready = @ready.count(flight => flight.is_urgent)
  live last_landing = board.all_flights.filter(it => it.is_ready()).map(it => it.lands_at).max()

  <dl class="summary">
    <div>
      <dt>"Parcels ready"</dt><dd>"{@ready.size} of {board.base.parcels.size - @launched}"</dd>
    </div>
    <div>
      <dt>"Urgent ready"</dt>
      <dd class.danger={@urgent_ready < @urgent}>"{@urgent_ready} of {@urgent}"</dd>
    </div>
    <div><dt>"Flights held"</dt><dd class.danger={@held > 0}>"{@held}"</dd></div>
    <div><dt>"Last landing"</dt><dd>{@last_landing.map(clock.text) else "None"}</dd></div>
    if @launched > 0 {
      <div><dt>"Flying"</dt><dd>"{@flying}"</dd></div>
      <div><dt>"Landed"</dt><dd>"{@launched - @flying}"</dd></div>
    }
  </dl>
}
