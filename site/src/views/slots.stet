// The launch slots, each with its flight.
import icons { Icon }
import extra/sortable
import ../board
import ../lettering { pixels_for }
import ../rules/clock
import ../rules/forecast { Flight, flight_in, flight_of }
import ../rules/parcel { ParcelId }
import ./flight_actions { FlightActions }
import ./labels { ParcelLabel, ReturnGauge }
import ./moving
import ./pairing

const wanted = "A longer trip needs this battery"

// Whether its names fit the columns that slots.css gives a flight on one row, in a window 1,280 px
// wide. Those leave room for the Urgent badge and the short-trip mark.
fn fits_one_row(flight: Flight) -> Bool {
  parcel = board.base.parcels[flight.pairing.parcel]
  pixels_for(parcel.clinic, is_bold: true) <= (if parcel.is_urgent { 108 } else { 168 })
    and pixels_for(board.base.aircraft[flight.pairing.aircraft].name) <= 84
    and pixels_for(board.base.batteries[flight.pairing.battery].name) <= 84
}

pub view Slots() {
  <section
    class="panel slots"
    class.roomy={not board.all_flights.all(fits_one_row)}
    aria-label="Launch slots"
  >
    <header>
      <h2>"Launch slots"</h2>
      <small class="hint">"Click a flight to change it, or drag its handle to another slot."</small>
    </header>
    <div class="captions" aria-hidden="true">
      <span>"Parcel"</span>
      <span>"Aircraft"</span>
      <span>"Battery"</span>
      <span>"Charge on return"</span>
    </div>
    <ol>
      for slot in 0..board.plan.slots.size { <Slot slot={slot}/> }
    </ol>
  </section>
}

// A launched flight is drawn over its slot's list and not in it, so it can't be dragged.
view Slot(slot: Size) {
  launch = clock.text(board.base.settings.launch_time(slot))
  flight = flight_in(board.all_flights, slot)

  <li class="slot" class.vacant={flight is none}>
    <span class="launch">{launch}</span>
    <sortable.Column class="berth" board={moving.sorter} index={slot} label="The {launch} slot">
      view row(id) { <Occupant id={id}/> }
    </sortable.Column>
    if flight is some(filled) {
      if filled.stage != :planned {
        <div class="flight gone"><FlightFigures flight={filled}/></div>
      }
      <div class="actions"><FlightActions flight={filled}/></div>
    } else if board.base.is_past(slot) {
      <small class="past">"Past"</small>
    } else if moving.sorter.holding is none {
      <button class="plain fill" aria-label="Fill the {launch} slot" on.click={pairing.open(slot)}>
        <Icon name={icons.plus}/>"Fill"
      </button>
    }
  </li>
}

// A waiting parcel that's being dragged over a slot has no flight yet.
view Occupant(id: ParcelId) {
  parcel = board.base.parcels.get(id) else return

  if flight_of(board.flights, id) is some(flight) {
    <button
      class="plain flight"
      class.held={not flight.is_ready()}
      on.click={pairing.open(flight.slot)}
    >
      <FlightFigures flight={flight}/>
    </button>
  } else {
    <div class="flight"><ParcelLabel parcel={parcel}/></div>
  }
}

view FlightFigures(flight: Flight) {
  parcel = board.base.parcels.get(flight.pairing.parcel) else return
  aircraft = board.base.aircraft.get(flight.pairing.aircraft) else return
  battery = board.base.batteries.get(flight.pairing.battery) else return
  reserve = board.base.settings.reserve

  <ParcelLabel parcel={parcel}/>
  <span class="part">
    <span class="aircraft" data-tip={aircraft.name}>{aircraft.name}</span>
    if flight.is_ready() {
      <small class="landing">"back {clock.text(flight.lands_at)}"</small>
    }
  </span>
  <span class="part">
    <span class="marked">
      <span class="battery" data-tip={battery.name}>{battery.name}</span>
      if board.battery_clashes.any(clash => clash.slot == flight.slot) {
        <span class="wanted" role="img" aria-label={wanted} data-tip={wanted}>
          <Icon name={icons.triangle_alert}/>
        </span>
      }
    </span>
    if flight.is_ready() {
      <small class="recharged">"full again {clock.text(flight.full_again_at)}"</small>
    }
  </span>
  <ReturnGauge flight={flight} reserve={reserve}/>
  <span class="part outcome">
    match flight.stage {
      :planned if flight.is_ready() => <span class="status success verdict">"Ready"</span>
      :planned => <span class="status danger verdict">"Held"</span>
      :flying | :overdue => <span class="status primary verdict">"Flying"</span>
      :landed(_) => <span class="status verdict">"Landed"</span>
    }
    if flight.arrives() {
      <small class="delivery">"arrives {clock.text(flight.delivers_at)}"</small>
    }
    if flight.stage == :overdue { <small class="flag">"Overdue"</small> }
    if flight.stage is :landed(charge) and flight.breaks_reserve(reserve) {
      <small class="flag">
        if charge == reserve { "At reserve" } else { "Below reserve" }
      </small>
    }
  </span>
}
