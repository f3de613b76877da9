// The buttons that record what a flight has done.
import ../board
import ../rules/forecast { Flight }
import ./advancing { may_advance_to }
import ./landing_form

pub view FlightActions(flight: Flight) {
  clinic = board.base.parcels.get(flight.pairing.parcel)?.clinic else return

  match flight.stage {
    :planned => if flight.is_ready() {
      <button class="small" aria-label="Launch {clinic}" on.click={launch(flight)}>"Launch"</button>
    }
    :flying | :overdue => {
      <button class="small" aria-label="Land {clinic}" on.click={landing_form.open(flight.slot)}>
        "Land"
      </button>
      <button
        class="link take-back"
        aria-label="Take back the launch of {clinic}"
        on.click={board.change(day => day.take_back_launch(flight.slot))}
      >
        "Take back"
      </button>
    }
    :landed(_) => <button
      class="link take-back"
      aria-label="Take back the landing of {clinic}"
      on.click={board.change(day => day.take_back_landing(flight.slot))}
    >
      "Take back"
    </button>
  }
}

action launch(flight: Flight) {
  skip if running

  if board.warn_if_refused(day => day.launch(flight.slot, flight.pairing)) { return }
  if await may_advance_to(flight.launches_at) {
    board.change(day => day.launch(flight.slot, flight.pairing))
  }
}
