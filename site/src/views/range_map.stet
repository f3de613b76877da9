// The clinics around the base, the aircraft that are in the air, and how far another could go.
import ../board
import ../map_labels { Area, Label, Stop, place_labels }
import ../playhead
import ../rules/clock
import ../rules/forecast { Flight, flight_of }
import ../rules/parcel { Parcel, ParcelId }
import ../rules/reach { reach, strongest_on_shelf, usual_weight }
import ../rules/wind { Compass }
import ../words

// The base is at the origin, and the outer ring has this radius.
const radius = 118.0
const radians_per_point = 0.39269908169872414

data Point { x: F64, y: F64 }

live strongest = strongest_on_shelf(board.base, board.flights, playhead.minute)
live capacity = @strongest?.capacity else 0
live reaches = Compass.all.map(bearing => reach(board.base, @capacity, bearing))

live outer_ring =
  (board.base.parcels.map((_, parcel) => Int(parcel.distance)).max() else 80).round_up(20)

const frame = Area { left: -190, top: -135, right: 190, bottom: 135 }

// The scale, the N, the wind's arrow and the base.
const reserved = [
  Area { left: 121, top: -8, right: 165, bottom: 8 },
  Area { left: -6, top: -135, right: 6, bottom: -118 },
  Area { left: -176, top: -122, right: -144, bottom: -78 },
  Area { left: -4, top: -4, right: 4, bottom: 4 },
]

// Where there isn't room for every name, urgent parcels are labeled first, and then held ones.
live labels = place_labels(
  board.base.parcels.keys()
    .sorted_by(id => (not board.base.parcels[id].is_urgent, is_served(id) != false))
    .map(id => stop_of(id, board.base.parcels[id])),
  frame,
  reserved,
)

// This is none for a parcel that's waiting.
fn is_served(id: ParcelId) -> Bool? { flight_of(board.all_flights, id).map(it => it.is_ready()) }

fn stop_of(id: ParcelId, parcel: Parcel) -> Stop {
  at = place(F64(parcel.distance), parcel.bearing)
  (x, y) = (
    at.x.round().to_int_clamped(frame.left, frame.right),
    at.y.round().to_int_clamped(frame.top, frame.bottom),
  )
  Stop { id, name: parcel.clinic, x, y }
}

fn place(kilometers: F64, bearing: Compass) -> Point {
  length = kilometers * radius / F64(@outer_ring)
  angle = F64(Int(bearing)) * radians_per_point
  Point { x: length * angle.sin(), y: -length * angle.cos() }
}

fn degrees(bearing: Compass) -> F64 { F64(Int(bearing)) * 22.5 }

pub view RangeMap() {
  <section class="panel map dark" aria-label="Range">
    <svg viewBox="-190 -135 380 270" role="img" aria-label="A map of the clinics and the flights">
      <Reach/>
      <circle class="ring" r={radius}/>
      <circle class="ring" r={radius / 2.0}/>
      <text class="scale" x={radius + 4.0} y="4">"{@outer_ring} km"</text>
      <text class="scale" text-anchor="middle" y={-radius - 4.0}>"N"</text>
      <WindArrow/>
      for id, parcel in board.base.parcels { <Clinic id={id} parcel={parcel}/> }
      <rect class="home" x="-4" y="-4" width="8" height="8" rx="2"/>
      for flight in board.all_flights {
        if flight.is_ready() and flight.launches_at <= playhead.minute < flight.lands_at {
          <Plane flight={flight}/>
        }
      }
    </svg>
    <p class="caption">
      {caption()}
      if @labels.size < board.base.parcels.size { " Point at a dot for its clinic." }
    </p>
  </section>
}

fn caption() -> Text {
  time = clock.text(playhead.minute)
  full = @strongest else return "At {time}, no full battery is on the shelf."
  name = board.base.batteries[full.id].name
  least = @reaches.min() else 0
  load = words.kilograms(usual_weight)
  if least == 0 {
    return "At {time}, no aircraft could deliver {load} on {name}."
  }

  "Green is the range of {name}, the best battery on the shelf at {time}: "
    + "at least {least} km with {load}."
}

// The area is a fan of triangles, one for each point of the compass.
view Reach() {
  live edge = Compass.all.map(bearing => place(F64(@reaches[Int(bearing)]), bearing))

  <g class="reach">
    for index, from in @edge key index {
      to = @edge[(index + 1) % @edge.size]
      <polygon points="0,0 {from.x},{from.y} {to.x},{to.y}"/>
    }
  </g>
}

view WindArrow() {
  wind = board.base.wind

  if wind.speed == 0 { return }
  <g class="wind-arrow" transform="translate(-160 -108)">
    <path transform="rotate({degrees(wind.from.opposite())})" d="M0 12V-12M-5 -6L0 -12L5 -6"/>
    <text class="scale" text-anchor="middle" y="26">"wind"</text>
  </g>
}

view Clinic(id: ParcelId, parcel: Parcel) {
  at = place(F64(parcel.distance), parcel.bearing)
  is_ready = is_served(id)

  <g class="stop" class.served={is_ready == true} class.held={is_ready == false}>
    if is_ready is not none { <line x2={at.x} y2={at.y}/> }
    <circle cx={at.x} cy={at.y} r="3" data-tip={parcel.clinic}/>
    if @labels.first_where(it => it.id == id) is some(label) {
      <Name label={label} name={parcel.clinic}/>
    }
  </g>
}

// The label's area is wider than the name, which keeps to the end that's nearest to its dot.
view Name(label: Label, name: Str) {
  area = label.area
  (anchor, x): (Literal, Int) = match label.side {
    :right => ("start", area.left)
    :left => ("end", area.right)
    :above | :below => ("middle", (area.left + area.right) / 2)
  }

  <text text-anchor={anchor} x={x} y={area.bottom - 4}>{name}</text>
}

view Plane(flight: Flight) {
  parcel = board.base.parcels.get(flight.pairing.parcel) else return

  // One that landed before it could have arrived is taken to have turned back after half its time.
  turns_at = if flight.arrives() {
    flight.delivers_at
  } else {
    (flight.launches_at + flight.lands_at) / 2
  }

  share_out = F64(min(playhead.minute, turns_at) - flight.launches_at)
    / F64(flight.delivers_at - flight.launches_at)
  (share, heading) = if playhead.minute < turns_at {
    (share_out, parcel.bearing)
  } else {
    (
      share_out * F64(flight.lands_at - playhead.minute) / F64(flight.lands_at - turns_at),
      parcel.bearing.opposite(),
    )
  }

  at = place(share * F64(parcel.distance), parcel.bearing)

  <path
    class="plane"
    transform="translate({at.x} {at.y}) rotate({degrees(heading)})"
    d="M0 -8L1.5 -3L9 -1V1.5L1.3 1L1 5L4 6.5V8H-4V6.5L-1 5L-1.3 1L-9 1.5V-1L-1.5 -3Z"
  />
}
