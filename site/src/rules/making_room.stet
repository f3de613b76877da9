// Decides which routine flights go back to waiting, so that a last resort can fly.
import ./base { Base }
import ./forecast { Flight, forecast, is_on_ready_flight }
import ./harm { is_stranded }
import ./last_resort { LastResort }
import ./line_up { keeps_line_up, line_up }
import ./parcel { ParcelId }
import ./plan { Plan }
import ./readiness { flies, is_urgent }
import ./safety { is_forecast }
import ./setbacks { setbacks }
import ./ways {
  are_routine_flights, clears_the_way, costs_urgent_nothing, is_sound, is_way, leads_to,
  other_urgent, releases_routine, sends_back_no_more,
}

part proofs/making_room

// Sends back enough routine flights for this way to work, and perhaps more.
pub fn make_room(base: Base, plan: Plan, flights: [Flight], way: Flight) -> LastResort? {
  proved require is_forecast(base, plan, flights), is_stranded(base, plan, way.pairing.parcel)
  claim if result is some(room) {
    room.slot == way.slot and room.pairing == way.pairing and is_sound(base, plan, room)
  }

  claim if is_way(base, plan, way.slot, way.pairing) { result is not none }

  // Ready flights are first, so that one of those is kept before a held one is.
  routine = flights.filter(it => not it.is_urgent).sorted_by(it => not it.is_ready())
  suspects = routine.filter(it => not it.is_ready() or shares_slot_or_parts(it, way))
  choices = [clearing(way, []), clearing(way, suspects), clearing(way, routine)]
  prove every resort in choices { are_routine_flights(base, plan, resort.sent_back) }
  proof if is_way(base, plan, way.slot, way.pairing) { way_is_sound(base, plan, choices[2]) }
  choices.first_where(resort => keeps_promises(base, plan, flights, resort))
}

fn clearing(way: Flight, others: [Flight]) -> LastResort {
  LastResort {
    slot: way.slot,
    pairing: way.pairing,
    sent_back: others.map(it => it.pairing.parcel),
  }
}

fn shares_slot_or_parts(other: Flight, way: Flight) -> Bool {
  other.slot == way.slot
    or other.pairing.aircraft == way.pairing.aircraft
    or other.pairing.battery == way.pairing.battery
}

// Takes flights off the list to go back, one at a time, until no more can stay.
pub fn keep_what_can_stay(
  base: Base,
  plan: Plan,
  flights: [Flight],
  room: LastResort,
) -> LastResort {
  spec applies = is_forecast(base, plan, flights) and is_sound(base, plan, room)
  claim result.slot == room.slot and result.pairing == room.pairing
  claim if applies {
    is_sound(base, plan, result) and sends_back_no_more(base, plan, result)
  }

  var resort = copy room
  loop {
    invariant resort.slot == room.slot and resort.pairing == room.pairing
    invariant if applies { is_sound(base, plan, resort) }

    spare =
      resort.sent_back.first_where(id => keeps_promises(base, plan, flights, resort.keeping(id)))
    resort = resort.keeping(spare else return resort)
  }
}

// Whether taking this last resort would keep the promises in ways.stet.
fn keeps_promises(base: Base, plan: Plan, before: [Flight], resort: LastResort) -> Bool {
  claim if is_forecast(base, plan, before) and are_routine_flights(base, plan, resort.sent_back) {
    result == is_sound(base, plan, resort)
  }

  changed = resort.applied_to(plan)
  after = forecast(base, changed)
  proof if is_forecast(base, plan, before) {
    clearing_agrees(base, plan, before, resort, changed, after)
  }

  proof if is_forecast(base, plan, before) { releasing_agrees(base, plan, before, changed, after) }
  if not flies_and_spares_the_rest(before, resort, after) { return false }

  first_released(before, after) is none
    or spares_urgent(base, plan, changed)
    or spares_urgent(base, without_released(base, plan, changed), changed)
}

// The parcel is ready. Each flight that doesn't go back has its slot, and is ready if it was.
fn flies_and_spares_the_rest(before: [Flight], resort: LastResort, after: [Flight]) -> Bool {
  is_on_ready_flight(after, resort.pairing.parcel) and before.all(was => {
    id = was.pairing.parcel
    id == resort.pairing.parcel
      or resort.sent_back.has(id)
      or (was.slot != resort.slot and (not was.is_ready() or is_on_ready_flight(after, id)))
  })
}

// Taking one off can release the next.
pub fn without_released(base: Base, plan: Plan, changed: Plan) -> Plan {
  claim not releases_routine(base, plan, result)

  before = forecast(base, plan)
  var rest = copy changed
  loop {
    after = forecast(base, rest)
    proof releasing_agrees(base, plan, before, rest, after)
    id = first_released(before, after) else return rest
    rest = rest.without(pairing => pairing.parcel == id)
  }
}

fn first_released(before: [Flight], after: [Flight]) -> ParcelId? {
  claim (result is none) == not has_released(before, after)

  for now in after {
    id = now.pairing.parcel
    if now.is_ready() and not now.is_urgent and not is_on_ready_flight(before, id) { return id }
  }

  none
}

fn spares_urgent(base: Base, plan: Plan, changed: Plan) -> Bool {
  claim result == costs_urgent_nothing(base, plan, changed)

  setbacks(base, plan, changed).is_empty()
    and keeps_line_up(base, forecast(base, line_up(base, plan)), changed)
}
