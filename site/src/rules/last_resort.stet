// Gets a held urgent parcel into the air when no ordinary swap will, or a waiting one sooner than
// an empty slot would. Unlike those swaps, a last resort may make it late, send routine flights
// back to waiting, or set back another urgent parcel.
import ./base { Base }
import ./forecast { Flight, flight_of, forecast, is_on_ready_flight }
import ./harm { is_stranded }
import ./line_up { keeps_line_up, line_up, lines_up_as_soon }
import ./openings { openings, soonest_delivery, would_hold }
import ./parcel { ParcelId }
import ./plan { Pairing, Plan }
import ./readiness { could_add, delivery, flies, is_ready, is_urgent, is_waiting }
import ./safety { has_own_figures, is_forecast }
import ./setbacks { Setback, is_set_back, setbacks }
import ./ways {
  are_routine_flights, clears_the_way, is_as_prompt, is_on_time, is_other_urgent, is_way,
  other_urgent, releases_routine, would_help,
}

part proofs/last_resort

// The parcel's new slot, aircraft and battery, and the routine parcels that make room for it.
pub data LastResort { slot: Int, pairing: Pairing, sent_back: List<ParcelId> }

pub fn LastResort.applied_to(self, plan: Plan) -> Plan {
  claim @leads_to(plan, result)

  plan.without(pairing => @sent_back.has(pairing.parcel)).filling(@slot, @pairing)
}

// The parcel is in its new slot alone, those that go back are in none, and the rest haven't moved.
pub spec fn LastResort.leads_to(self, plan: Plan, after: Plan) -> Bool {
  0 <= @slot < plan.slots.size
    and after.slots.size == plan.slots.size
    and every slot in 0..plan.slots.size {
      is_vacated = plan.slots[slot] is some(was)
        and (was.parcel == @pairing.parcel or @sent_back.has(was.parcel))
      after.slots[slot]
        == if slot == @slot { some(@pairing) } else if is_vacated { none } else { plan.slots[slot] }
    }
}

pub fn last_resort(base: Base, plan: Plan, parcel: ParcelId) -> LastResort? {
  claim if result is some(resort) {
    resort.pairing.parcel == parcel
      and would_help(base, plan, resort.slot, resort.pairing)
      and is_sound(base, plan, resort)
  }

  claim if result is some(resort) { sends_back_no_more(base, plan, resort) }

  // There's one whenever there's a way. It's late only if they all are, and then none is sooner.
  claim every slot: Int {
    every way: Pairing {
      if way.parcel == parcel
          and is_way(base, plan, slot, way)
          and would_help(base, plan, slot, way) {
        result is some(resort) and is_as_prompt(base, plan, resort, slot, way)
      }
    }
  }

  flights = forecast(base, plan)
  if base.parcels.get(parcel)?.is_urgent != true or is_on_ready_flight(flights, parcel) {
    return none
  }

  planned = flight_of(flights, parcel)

  // The best so far, which sets back another urgent parcel, and how late it is.
  var costly: (LastResort, Int)? = none
  var costs = List<Setback>()
  ways = ways_to_try(base, plan, flights, parcel)
  for done, way in ways {
    invariant costs.is_empty() or costly is not none
    invariant if costly is none {
      every tried in ways[..done] { not is_way(base, plan, tried.slot, tried.pairing) }
    }

    invariant if costly is some((resort, least)) {
      resort.pairing.parcel == parcel
        and would_help(base, plan, resort.slot, resort.pairing)
        and is_sound(base, plan, resort)
        and sends_back_no_more(base, plan, resort)
        and least == lateness_of(base, planned, resort.slot, resort.pairing)
        and is_least(base, plan, parcel, planned, least)
    }

    if costly is some((_, least)) and lateness(way, planned) > least { break }
    room = make_room(base, plan, flights, way) else continue

    // This only saves time, when two parcels compete for one thing in a thousand ways.
    if costs.any(cost => must_cost(base, plan, flights, room, cost)) { continue }
    resort = keep_what_can_stay(base, plan, flights, room)
    costs = setbacks(base, plan, resort.applied_to(plan))
    if costs.is_empty() { return resort }
    if costly is none { costly = (resort, lateness(way, planned)) }
  }

  costly.map(((resort, _)) => resort)
}

// It makes the parcel ready, at no cost to other flights but the routine ones that go back.
pub spec fn is_sound(base: Base, plan: Plan, resort: LastResort) -> Bool {
  opaque

  after = resort.applied_to(plan)
  are_routine_flights(base, plan, resort.sent_back)
    and clears_the_way(base, plan, resort, after)
    and puts_urgent_first(base, plan, after)
}

// A flight that goes back can release a held routine one, which may then take what an urgent
// parcel needs. That's allowed only if they do as well as before, or as well as without it.
spec fn puts_urgent_first(base: Base, plan: Plan, after: Plan) -> Bool {
  opaque

  not releases_routine(base, plan, after)
    or costs_urgent_nothing(base, plan, after)
    or costs_urgent_nothing(base, without_released(base, plan, after), after)
}

spec fn costs_urgent_nothing(base: Base, plan: Plan, after: Plan) -> Bool {
  opaque

  lines_up_as_soon(base, line_up(base, plan), after)
    and every id: ParcelId { not is_set_back(base, plan, after, id) }
}

// No flight that goes back could have stayed.
pub spec fn sends_back_no_more(base: Base, plan: Plan, resort: LastResort) -> Bool {
  opaque

  every id in resort.sent_back { not is_sound(base, plan, resort.keeping(id)) }
}

// All the ways that leave and arrive on time are as good as each other. The rest go by arrival.
fn lateness(way: Flight, planned: read Flight?) -> Int {
  is_in_time = planned is some(was) and way.slot <= was.slot and way.delivers_at <= was.delivers_at
  if is_in_time { 0 } else { way.delivers_at }
}

// The least late are first. Among those, the ones that fit the board as it is come before the ones
// that only have to fit the ready urgent flights.
fn ways_to_try(base: Base, plan: Plan, flights: [Flight], parcel: ParcelId) -> List<Flight> {
  proved require is_forecast(base, plan, flights), is_stranded(base, plan, parcel)
  claim every way in result {
    way.slot >= 0
      and way.pairing.parcel == parcel
      and has_own_figures(base, way)
      and would_help(base, plan, way.slot, way.pairing)
  }

  claim every slot: Int {
    every pairing: Pairing {
      if pairing.parcel == parcel
          and is_way(base, plan, slot, pairing)
          and would_help(base, plan, slot, pairing) {
        any way in result { way.slot == slot and way.pairing == pairing }
      }
    }
  }

  claim every later in 0..result.size {
    every earlier in 0..later {
      lateness(result[earlier], flight_of(flights, parcel))
        <= lateness(result[later], flight_of(flights, parcel))
    }
  }

  planned = flight_of(flights, parcel)
  to_beat = time_to_beat(base, plan, flights, parcel)
  (firm, slots) = room_among_urgent(base, plan, flights, parcel)
  among_urgent = openings_before(base, firm, slots, parcel, to_beat)

  // A waiting parcel has nothing to gain from the board as it is.
  ways = if planned is some(held) {
    as_it_is = openings_before(base, flights, plan.slots_open_to(parcel), parcel, none)
    nearest_first(as_it_is, held) + nearest_first(among_urgent, held)
  } else {
    among_urgent.sorted_by(way => (flights_in_way(base, flights, way), way.capacity))
  }

  ways.sorted_by(way => lateness(way, planned))
}

// Whether a waiting urgent parcel has a last resort. This is asked of every one at each change, so
// it stops at the first way that works, and doesn't look for the best.
pub fn has_sooner_way(base: Base, plan: Plan, parcel: ParcelId) -> Bool {
  proved require is_urgent(base, parcel), is_waiting(plan.slots, parcel)
  claim every slot: Int {
    every way: Pairing {
      if way.parcel == parcel
          and is_way(base, plan, slot, way)
          and would_help(base, plan, slot, way) {
        result
      }
    }
  }

  flights = forecast(base, plan)
  to_beat = time_to_beat(base, plan, flights, parcel)
  (firm, slots) = room_among_urgent(base, plan, flights, parcel)
  for done, slot in slots {
    invariant every tried in slots[..done] { has_no_way_in(base, plan, tried, parcel) }

    ways = openings_before(base, firm, [slot], parcel, to_beat)
    for count, way in ways {
      invariant every tried in ways[..count] { not is_way(base, plan, tried.slot, tried.pairing) }

      if make_room(base, plan, flights, way) is not none { return true }
    }
  }

  false
}

// When an empty slot would deliver a waiting parcel. Any time will do for a held one.
fn time_to_beat(base: Base, plan: Plan, flights: [Flight], parcel: ParcelId) -> Int? {
  proved require is_forecast(base, plan, flights), is_stranded(base, plan, parcel)
  claim if flight_of(flights, parcel) is not none { result is none }
  claim every slot: Int {
    every way: Pairing {
      if way.parcel == parcel {
        would_help(base, plan, slot, way) == delivers_before(base, slot, way, result)
      }
    }
  }

  if flight_of(flights, parcel) is not none { return none }
  soonest_delivery(base, plan, flights, parcel)
}

// The urgent flights that are ready, and the slots that no other urgent parcel has.
fn room_among_urgent(
  base: Base,
  plan: Plan,
  flights: [Flight],
  parcel: ParcelId,
) -> (List<Flight>, List<Int>) {
  proved require is_forecast(base, plan, flights), is_stranded(base, plan, parcel)
  claim every slot in result.1 { slot >= 0 }
  claim every slot: Int {
    every pairing: Pairing {
      if pairing.parcel == parcel and is_way(base, plan, slot, pairing) {
        result.1.has(slot) and openings.fits_among(base, result.0, slot, pairing)
      }
    }
  }

  urgent_only = plan.without(it => not base.parcels[it.parcel].is_urgent)
  firm_plan = urgent_only.without(it => not is_on_ready_flight(flights, it.parcel))
  firm = forecast(base, firm_plan)

  // A way leaves these flights ready, so it fits among them alone.
  prove is_firm(base, plan, firm_plan)
  prove every slot: Int {
    every pairing: Pairing {
      if pairing.parcel == parcel and is_way(base, plan, slot, pairing) {
        openings.is_open_to(urgent_only, slot, parcel)
          and openings.fits_among(base, firm, slot, pairing)
      }
    }
  } by {
    if pairing.parcel == parcel and is_way(base, plan, slot, pairing) {
      way_fits(base, plan, firm_plan, firm, slot, pairing)
    }
  }

  (firm, urgent_only.slots_open_to(parcel))
}

// The openings in these slots that would deliver the parcel before `to_beat`, if there's one.
fn openings_before(
  base: Base,
  flights: [Flight],
  slots: [Int],
  parcel: ParcelId,
  to_beat: Int?,
) -> List<Flight> {
  proved require every slot in slots { slot >= 0 }
  claim every way in result {
    way.slot >= 0
      and way.pairing.parcel == parcel
      and has_own_figures(base, way)
      and delivers_before(base, way.slot, way.pairing, to_beat)
  }

  claim every slot in slots {
    every pairing: Pairing {
      if pairing.parcel == parcel
          and openings.fits_among(base, flights, slot, pairing)
          and delivers_before(base, slot, pairing, to_beat) {
        any way in result { way.slot == slot and way.pairing == pairing }
      }
    }
  }

  quickest = base.least_minutes_out(base.parcels[parcel]) else return []
  prove every slot in slots {
    every pairing: Pairing {
      if pairing.parcel == parcel and openings.fits_among(base, flights, slot, pairing) {
        base.settings.launch_time(slot) + quickest <= delivery(base, slot, pairing)
      }
    }
  }

  in_time = slots.filter(slot => beats(base.settings.launch_time(slot) + quickest, to_beat))
  found = in_time.flat_map(slot => openings(base, flights, slot, parcel))
  prove every slot in in_time {
    every pairing: Pairing {
      if pairing.parcel == parcel and openings.fits_among(base, flights, slot, pairing) {
        any way in found {
          way.slot == slot
            and way.pairing == pairing
            and way.delivers_at == delivery(base, slot, pairing)
        }
      }
    }
  }

  prove every slot in slots {
    every pairing: Pairing {
      if pairing.parcel == parcel
          and openings.fits_among(base, flights, slot, pairing)
          and delivers_before(base, slot, pairing, to_beat) {
        in_time.has(slot)
      }
    }
  }

  found.filter(way => beats(way.delivers_at, to_beat))
}

fn beats(minute: Int, to_beat: Int?) -> Bool { minute < (to_beat else return true) }

fn flights_in_way(base: Base, flights: [Flight], way: Flight) -> Int {
  flights.count(other => {
    other.slot == way.slot
      or would_hold(base, way, other)
      or (other.is_ready() and would_hold(base, other, way))
  })
}

fn nearest_first(ways: [Flight], planned: Flight) -> List<Flight> {
  ways.sorted_by(way => {
    moves = if way.slot == planned.slot { 0 } else { 1 }
    (moves + way.pairing.differences(planned.pairing), way.delivers_at, way.capacity)
  })
}

// Sends back enough routine flights for this way to work, and perhaps more.
fn make_room(base: Base, plan: Plan, flights: [Flight], way: Flight) -> LastResort? {
  proved require is_forecast(base, plan, flights), is_stranded(base, plan, way.pairing.parcel)
  claim if result is some(room) {
    room.slot == way.slot and room.pairing == way.pairing and is_sound(base, plan, room)
  }

  claim if is_way(base, plan, way.slot, way.pairing) { result is not none }

  // Ready flights are first, so that one of those is kept before a held one is.
  routine = flights.filter(it => not it.is_urgent).sorted_by(it => not it.is_ready())
  suspects = routine.filter(it => not it.is_ready() or shares_anything(it, way))
  choices = [clearing(way, []), clearing(way, suspects), clearing(way, routine)]
  prove every resort in choices { are_routine_flights(base, plan, resort.sent_back) }
  proof if is_way(base, plan, way.slot, way.pairing) { way_is_sound(base, plan, choices[2]) }
  choices.first_where(resort => works(base, plan, flights, resort))
}

fn keep_what_can_stay(base: Base, plan: Plan, flights: [Flight], room: LastResort) -> LastResort {
  spec applies = is_forecast(base, plan, flights) and is_sound(base, plan, room)
  claim result.slot == room.slot and result.pairing == room.pairing
  claim if applies {
    is_sound(base, plan, result) and sends_back_no_more(base, plan, result)
  }

  var resort = copy room
  loop {
    invariant resort.slot == room.slot and resort.pairing == room.pairing
    invariant if applies { is_sound(base, plan, resort) }

    spare = resort.sent_back.first_where(id => works(base, plan, flights, resort.keeping(id)))
    resort = resort.keeping(spare else return resort)
  }
}

// That parcel would be set back even among just the flights that are sure to stay and fly.
fn must_cost(base: Base, plan: Plan, before: [Flight], room: LastResort, cost: Setback) -> Bool {
  fewest =
    plan.without(it => it.parcel != cost.parcel and not is_on_ready_flight(before, it.parcel))
  changed = room.applied_to(fewest)
  after = forecast(base, changed)
  if is_on_ready_flight(after, cost.parcel) { return false }
  soonest = soonest_delivery(base, changed, after, cost.parcel) else return true
  soonest > cost.was
}

fn shares_anything(other: Flight, way: Flight) -> Bool {
  other.slot == way.slot
    or other.pairing.aircraft == way.pairing.aircraft
    or other.pairing.battery == way.pairing.battery
}

fn clearing(way: Flight, others: [Flight]) -> LastResort {
  LastResort {
    slot: way.slot,
    pairing: way.pairing,
    sent_back: others.map(it => it.pairing.parcel),
  }
}

fn LastResort.keeping(self, parcel: ParcelId) -> LastResort {
  LastResort { ..self, sent_back: @sent_back.filter(id => id != parcel) }
}

fn works(base: Base, plan: Plan, before: [Flight], resort: LastResort) -> Bool {
  claim if is_forecast(base, plan, before) and are_routine_flights(base, plan, resort.sent_back) {
    result == is_sound(base, plan, resort)
  }

  changed = resort.applied_to(plan)
  after = forecast(base, changed)
  proof if is_forecast(base, plan, before) {
    clearing_agrees(base, plan, before, resort, changed, after)
  }

  proof if is_forecast(base, plan, before) { releasing_agrees(base, plan, before, changed, after) }
  if not is_clear(before, resort, after) { return false }

  first_released(before, after) is none
    or spares_urgent(base, plan, changed)
    or spares_urgent(base, without_released(base, plan, changed), changed)
}

fn is_clear(before: [Flight], resort: LastResort, after: [Flight]) -> Bool {
  is_on_ready_flight(after, resort.pairing.parcel) and before.all(was => {
    id = was.pairing.parcel
    id == resort.pairing.parcel
      or resort.sent_back.has(id)
      or (was.slot != resort.slot and (not was.is_ready() or is_on_ready_flight(after, id)))
  })
}

// Taking one off can release the next.
fn without_released(base: Base, plan: Plan, changed: Plan) -> Plan {
  claim not releases_routine(base, plan, result)

  before = forecast(base, plan)
  var rest = copy changed
  loop {
    after = forecast(base, rest)
    proof releasing_agrees(base, plan, before, rest, after)
    id = first_released(before, after) else return rest
    rest = rest.without(pairing => pairing.parcel == id)
  }
}

fn first_released(before: [Flight], after: [Flight]) -> ParcelId? {
  claim (result is none) == not has_released(before, after)

  for now in after {
    id = now.pairing.parcel
    if now.is_ready() and not now.is_urgent and not is_on_ready_flight(before, id) { return id }
  }

  none
}

fn spares_urgent(base: Base, plan: Plan, changed: Plan) -> Bool {
  claim result == costs_urgent_nothing(base, plan, changed)

  setbacks(base, plan, changed).is_empty()
    and keeps_line_up(base, forecast(base, line_up(base, plan)), changed)
}
