// What a battery is doing at each minute of the day.
import ./base { Base }
import ./battery { BatteryId, Reading }
import ./charging { charges_from, full_by_opening_charge, full_by_reading }
import ./forecast { Flight }
import ./parcel { ParcelId }

pub type Phase = flying | cooling | charging

// The charges are in tenths of a percent. Between its spans, a battery is full.
pub data Span {
  phase: Phase,
  key from: Int,
  until: Int,
  first_charge: Int,
  last_charge: Int,
  parcel: ParcelId? = none,
}

const full = 1000

// `flights` includes the launched ones. An edit after a launch can make the span before it seem to
// run on, so each ends by the battery's next launch.
pub fn spans(base: Base, flights: [Flight], id: BatteryId) -> List<Span> {
  battery = base.batteries.get(id) else return []
  top_up = Span {
    phase: :charging,
    from: base.settings.first_launch,
    until: full_by_opening_charge(base, battery),
    first_charge: battery.opening_charge * 10,
    last_charge: full,
  }

  var found = List<Span>()
  if battery.is_in_service and battery.opening_charge < 100 {
    // Before the first launch, all that's known is the charge that it will have then.
    (from, until) = (base.earliest_minute(), top_up.from)
    found = [Span { ..top_up, from, until, last_charge: top_up.first_charge }, top_up]
  }

  for event in events(base, flights, id) {
    match event {
      :launch(flight) => {
        for edit span in found { span.until = min(span.until, flight.launches_at) }
        found.append(spans_of_flight(base, flight))
      }
      :reading(reading) => if battery.is_in_service or not found.is_empty() {
        for edit span in found { span.stop_at(reading.at) }
        found.append(spans_of_reading(base, id, reading))
      }
    }
  }

  found.filter(span => span.from < span.until)
}

type Event = reading(Reading) | launch(Flight)

// They're in order of time, and a reading comes before a launch in the same minute.
fn events(base: Base, flights: [Flight], id: BatteryId) -> List<Event> {
  var found = List<Event>()
  for reading in base.readings.get(id) else [] {
    // Its landing may have been taken back since.
    was_away = base.launches.any(it => {
      it.pairing.battery == id and it.launches_at < reading.at and not it.has_landed_by(reading.at)
    })

    if not was_away { found.push(:reading(reading)) }
  }

  for flight in flights {
    if flight.is_ready() and flight.pairing.battery == id { found.push(:launch(flight)) }
  }

  found.sorted_by(event => match event {
    :reading(reading) => reading.at
    :launch(flight) => flight.launches_at
  })
}

fn spans_of_reading(base: Base, id: BatteryId, reading: Reading) -> List<Span> {
  (cooled_at, full_at) = (charges_from(base, id, reading), full_by_reading(base, id, reading))
  cooling_and_charging(reading.charge * 10, reading.at, cooled_at, full_at)
}

// What's expected of the flight's battery until it's read, so this leaves out `full_again_at`.
fn spans_of_flight(base: Base, flight: Flight) -> List<Span> {
  left = flight.return_charge()
  flying = Span {
    phase: :flying,
    from: flight.launches_at,
    until: flight.lands_at,
    first_charge: full,
    last_charge: left,
    parcel: flight.pairing.parcel,
  }

  full_at = flight.cooled_at + base.settings.charging_minutes(flight.energy)
  [flying] + cooling_and_charging(left, flight.lands_at, flight.cooled_at, full_at)
}

fn cooling_and_charging(left: Int, from: Int, cooled_at: Int, full_at: Int) -> List<Span> {
  [
    Span { phase: :cooling, from, until: cooled_at, first_charge: left, last_charge: left },
    Span {
      phase: :charging,
      from: cooled_at,
      until: full_at,
      first_charge: left,
      last_charge: full,
    },
  ]
}

// When the cooling or the charging is over, which may take several spans.
pub fn phase_ends_at(all: [Span], current: Span) -> Int {
  var until = current.until
  for span in all {
    if span.from == until and span.phase == current.phase and span.phase != :flying {
      until = span.until
    }
  }

  until
}

pub fn Span.covers(self, minute: Int) -> Bool { @from <= minute < @until }

fn Span.stop_at(edit self, minute: Int) {
  if @covers(minute) { @last_charge = @charge_at(minute) }
  @until = min(@until, minute)
}

pub fn Span.percent_at(self, minute: Int) -> Int { @charge_at(minute) / 10 }

// The charge is taken to change evenly through a span.
fn Span.charge_at(self, minute: Int) -> Int {
  weighted = @first_charge * (@until - minute) + @last_charge * (minute - @from)
  weighted / (@until - @from)
}
