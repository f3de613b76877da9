// Gets a held urgent parcel into the air when no harmless swap will. Unlike those, a last resort
// may make it late, send routine flights back to waiting, or set back another urgent parcel.
import ./base { Base }
import ./forecast { Flight, flight_of, forecast, is_on_ready_flight }
import ./line_up { keeps_line_up, line_up }
import ./openings { openings, soonest_delivery }
import ./parcel { ParcelId }
import ./plan { Pairing, Plan }
import ./setbacks { Setback, setbacks }

// The parcel's new slot, aircraft and battery, and the routine parcels that make room for it.
pub data LastResort { slot: Int, pairing: Pairing, sent_back: List<ParcelId> }

pub fn LastResort.applied_to(self, plan: Plan) -> Plan {
  plan.without(pairing => @sent_back.has(pairing.parcel)).filling(@slot, @pairing)
}

pub fn last_resort(base: Base, plan: Plan, parcel: ParcelId) -> LastResort? {
  flights = forecast(base, plan)
  planned = try flight_of(flights, parcel)
  if planned.is_ready() or not planned.is_urgent { return none }

  // The best so far, which sets back another urgent parcel, and how late it is.
  var costly: (LastResort, Int)? = none
  var costs = List<Setback>()
  for way in ways_to_try(base, plan, flights, planned) {
    if costly is some((_, least)) and lateness(way, planned) > least { break }
    room = make_room(base, plan, flights, way) else continue

    // This only saves time, when two parcels compete for one thing in a thousand ways.
    if costs.any(cost => must_cost(base, plan, flights, room, cost)) { continue }
    resort = keep_what_can_stay(base, plan, flights, room)
    costs = setbacks(base, plan, resort.applied_to(plan))
    if costs.is_empty() { return resort }
    if costly is none { costly = (resort, lateness(way, planned)) }
  }

  costly.map(((resort, _)) => resort)
}

// All the ways that leave and arrive on time are as good as each other. The rest go by arrival.
fn lateness(way: Flight, planned: Flight) -> Int {
  is_on_time = way.slot <= planned.slot and way.delivers_at <= planned.delivers_at
  if is_on_time { 0 } else { way.delivers_at }
}

// The least late are first. Among those, the ones that fit the board as it is come before the ones
// that only have to fit the ready urgent flights.
fn ways_to_try(base: Base, plan: Plan, flights: [Flight], planned: Flight) -> List<Flight> {
  parcel = planned.pairing.parcel
  unrivaled = plan.without(it => not base.parcels[it.parcel].is_urgent)
  firm = forecast(base, unrivaled.without(it => not is_on_ready_flight(flights, it.parcel)))
  ways = nearest_openings(base, flights, plan.slots_open_to(parcel), planned)
    + nearest_openings(base, firm, unrivaled.slots_open_to(parcel), planned)
  ways.sorted_by(way => lateness(way, planned))
}

fn nearest_openings(base: Base, flights: [Flight], slots: [Int], planned: Flight) -> List<Flight> {
  found = slots.flat_map(slot => openings(base, flights, slot, planned.pairing.parcel))
  found.sorted_by(way => {
    moves = if way.slot == planned.slot { 0 } else { 1 }
    (moves + way.pairing.differences(planned.pairing), way.delivers_at, way.capacity)
  })
}

// Sends back enough routine flights for this way to work, and perhaps more.
fn make_room(base: Base, plan: Plan, flights: [Flight], way: Flight) -> LastResort? {
  // Ready flights are first, so that one of those is kept before a held one is.
  routine = flights.filter(it => not it.is_urgent).sorted_by(it => not it.is_ready())
  suspects = routine.filter(it => not it.is_ready() or is_rival(it, way))
  choices = [clearing(way, []), clearing(way, suspects), clearing(way, routine)]
  choices.first_where(resort => works(base, plan, flights, resort))
}

fn keep_what_can_stay(base: Base, plan: Plan, flights: [Flight], room: LastResort) -> LastResort {
  var resort = copy room
  loop {
    spare = resort.sent_back.first_where(id => works(base, plan, flights, resort.keeping(id)))
    resort = resort.keeping(spare else return resort)
  }
}

// That parcel would be set back whichever flights stayed, since it is among just those that must.
fn must_cost(base: Base, plan: Plan, before: [Flight], room: LastResort, cost: Setback) -> Bool {
  fewest =
    plan.without(it => it.parcel != cost.parcel and not is_on_ready_flight(before, it.parcel))
  changed = room.applied_to(fewest)
  after = forecast(base, changed)
  if is_on_ready_flight(after, cost.parcel) { return false }
  soonest = soonest_delivery(base, changed, after, cost.parcel) else return true
  soonest > cost.was
}

fn is_rival(other: Flight, way: Flight) -> Bool {
  other.slot == way.slot
    or other.pairing.aircraft == way.pairing.aircraft
    or other.pairing.battery == way.pairing.battery
}

fn clearing(way: Flight, others: [Flight]) -> LastResort {
  LastResort {
    slot: way.slot,
    pairing: way.pairing,
    sent_back: others.map(it => it.pairing.parcel),
  }
}

fn LastResort.keeping(self, parcel: ParcelId) -> LastResort {
  LastResort { ..self, sent_back: @sent_back.filter(id => id != parcel) }
}

fn works(base: Base, plan: Plan, before: [Flight], resort: LastResort) -> Bool {
  parcel = resort.pairing.parcel
  occupant = plan.slots[resort.slot]?.parcel else parcel
  if occupant != parcel and not resort.sent_back.has(occupant) { return false }
  changed = resort.applied_to(plan)
  after = forecast(base, changed)

  is_on_ready_flight(after, parcel)
    and before.all(was => {
      id = was.pairing.parcel
      not was.is_ready() or resort.sent_back.has(id) or is_on_ready_flight(after, id)
    })
    and (first_released(before, after) is none or may_release(base, plan, before, changed))
}

// A flight that goes back can release a held routine one, which may then take what an urgent
// parcel needs. That's allowed only if they do as well as before, or as well as without it.
fn may_release(base: Base, plan: Plan, before: [Flight], changed: Plan) -> Bool {
  if spares_urgent(base, plan, changed) { return true }
  var grounded = copy changed
  while first_released(before, forecast(base, grounded)) is some(id) {
    grounded = grounded.without(pairing => pairing.parcel == id)
  }

  spares_urgent(base, grounded, changed)
}

fn first_released(before: [Flight], after: [Flight]) -> ParcelId? {
  for now in after {
    id = now.pairing.parcel
    if now.is_ready() and not now.is_urgent and not is_on_ready_flight(before, id) { return id }
  }

  none
}

fn spares_urgent(base: Base, plan: Plan, changed: Plan) -> Bool {
  setbacks(base, plan, changed).is_empty()
    and keeps_line_up(base, forecast(base, line_up(base, plan)), changed)
}
