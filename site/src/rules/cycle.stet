// What a battery is doing at each minute of the day.
import ./base { Base }
import ./battery { BatteryId }
import ./forecast { Flight }
import ./parcel { ParcelId }

pub type Phase = flying | cooling | charging

// The charges are in tenths of a percent. Between its spans, a battery is full.
pub data Span {
  phase: Phase,
  key from: Int,
  until: Int,
  first_charge: Int,
  last_charge: Int,
  parcel: ParcelId? = none,
}

const full = 1000

// `flights` includes the launched ones. An edit after a launch can make the span before it seem to
// run on, so each ends by the battery's next launch.
pub fn spans(base: Base, flights: [Flight], id: BatteryId) -> List<Span> {
  battery = base.batteries.get(id) else return []
  top_up = Span {
    phase: :charging,
    from: base.settings.first_launch,
    until: base.first_full_at(battery),
    first_charge: battery.opening_charge * 10,
    last_charge: full,
  }

  var found = List<Span>()
  if battery.is_in_service and battery.opening_charge < 100 {
    // Before the first launch, all that's known is the charge that it will have then.
    (from, until) = (base.earliest_minute(), top_up.from)
    found = [Span { ..top_up, from, until, last_charge: top_up.first_charge }, top_up]
  }

  for flight in flights {
    if not flight.is_ready() or flight.pairing.battery != id { continue }
    for edit span in found { span.until = min(span.until, flight.launches_at) }
    found.append(spans_of(flight))
  }

  found.filter(span => span.from < span.until)
}

fn spans_of(flight: Flight) -> List<Span> {
  left = flight.return_charge()
  cooling = Span {
    phase: :cooling,
    from: flight.lands_at,
    until: flight.cooled_at,
    first_charge: left,
    last_charge: left,
  }

  flying = Span {
    phase: :flying,
    from: flight.launches_at,
    until: flight.lands_at,
    first_charge: full,
    last_charge: left,
    parcel: flight.pairing.parcel,
  }

  charging = Span {
    phase: :charging,
    from: flight.cooled_at,
    until: flight.recharged_at,
    first_charge: left,
    last_charge: full,
  }

  [flying, cooling, charging]
}

// When the cooling or the charging is over, which may take several spans.
pub fn phase_ends_at(all: [Span], current: Span) -> Int {
  var until = current.until
  for span in all {
    if span.from == until and span.phase == current.phase and span.phase != :flying {
      until = span.until
    }
  }

  until
}

pub fn Span.covers(self, minute: Int) -> Bool { @from <= minute < @until }

// The charge is taken to change evenly through a span.
pub fn Span.percent_at(self, minute: Int) -> Int {
  weighted = @first_charge * (@until - minute) + @last_charge * (minute - @from)
  weighted / (@until - @from) / 10
}
