// The buttons that record what a flight has done.
import ../board
import ../rules/forecast { Flight }
import ./now_control { may_advance_to }

pub view FlightActions(flight: Flight) {
  clinic = board.base.parcels.get(flight.pairing.parcel)?.clinic else return

  if flight.stage == :planned and flight.is_ready() {
    <button class="small" aria-label="Launch {clinic}" on.click={launch(flight)}>"Launch"</button>
  }
}

action launch(flight: Flight) {
  skip if running

  if board.refuses(day => day.launch(flight.slot, flight.pairing)) { return }
  if await may_advance_to(flight.launches_at) {
    board.change(day => day.launch(flight.slot, flight.pairing))
  }
}
