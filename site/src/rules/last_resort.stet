// Gets a held urgent parcel into the air when no ordinary swap will, or a waiting one sooner than
// an empty slot would. Unlike those swaps, a last resort may make it late, send routine flights
// back to waiting, or set back another urgent parcel.
//
// This file chooses one. way_search.stet finds the ways to try, making_room.stet decides what goes
// back, and ways.stet says what's promised.
import ./base { Base }
import ./forecast { Flight, flight_of, forecast, is_on_ready_flight }
import ./making_room { keep_what_can_stay, make_room }
import ./openings { soonest_delivery }
import ./parcel { ParcelId }
import ./plan { Pairing, Plan }
import ./readiness { is_urgent, is_waiting }
import ./safety { has_own_figures }
import ./setbacks { Setback, setbacks }
import ./way_search { is_as_prompt_as, openings_before, time_to_beat, urgent_board, ways_to_try }
import ./ways { is_as_prompt, is_sound, is_way, leads_to, sends_back_no_more, would_help }

part proofs/last_resort

// The parcel's new slot, aircraft and battery, and the routine parcels that make room for it.
pub data LastResort { slot: Int, pairing: Pairing, sent_back: List<ParcelId> }

pub fn LastResort.applied_to(self, plan: Plan) -> Plan {
  claim leads_to(self, plan, result)

  plan.without(pairing => @sent_back.has(pairing.parcel)).filling(@slot, @pairing)
}

pub fn LastResort.keeping(self, parcel: ParcelId) -> LastResort {
  LastResort { ..self, sent_back: @sent_back.filter(id => id != parcel) }
}

// A last resort that sets back another urgent parcel, and the way that it takes.
data Costly { way: Flight, resort: LastResort }

pub fn last_resort(base: Base, plan: Plan, parcel: ParcelId) -> LastResort? {
  claim if result is some(resort) {
    resort.pairing.parcel == parcel
      and would_help(base, plan, resort.slot, resort.pairing)
      and is_sound(base, plan, resort)
  }

  claim if result is some(resort) { sends_back_no_more(base, plan, resort) }

  // There's one whenever there's a way. It's late only if they all are, and then none is sooner.
  claim every slot: Int {
    every way: Pairing {
      if way.parcel == parcel
          and is_way(base, plan, slot, way)
          and would_help(base, plan, slot, way) {
        result is some(resort) and is_as_prompt(base, plan, resort, slot, way)
      }
    }
  }

  flights = forecast(base, plan)
  if base.parcels.get(parcel)?.is_urgent != true or is_on_ready_flight(flights, parcel) {
    return none
  }

  planned = flight_of(flights, parcel)

  // The first that's found is taken, unless one that's as prompt sets back no urgent parcel.
  var costly: Costly? = none
  var costs = List<Setback>()
  ways = ways_to_try(base, plan, flights, parcel)
  for done, way in ways {
    invariant costs.is_empty() or costly is not none
    invariant if costly is none {
      every tried in ways[..done] { not is_way(base, plan, tried.slot, tried.pairing) }
    }

    invariant if costly is some(first) { could_be_offered(base, plan, parcel, first) }

    if costly is some(first) and not is_as_prompt_as(way, first.way, planned) { break }
    room = make_room(base, plan, flights, way) else continue

    // This only saves time, when two parcels compete for one thing in a thousand ways.
    if costs.any(cost => must_cost(base, plan, flights, room, cost)) { continue }
    resort = keep_what_can_stay(base, plan, flights, room)
    costs = setbacks(base, plan, resort.applied_to(plan))
    if costs.is_empty() { return resort }
    if costly is none { costly = Costly { way, resort } }
  }

  costly?.resort
}

// Whether a waiting urgent parcel has a last resort. This is asked of every one at each change, so
// it stops at the first way that works, and doesn't look for the best.
pub fn has_sooner_way(base: Base, plan: Plan, parcel: ParcelId) -> Bool {
  proved require is_urgent(base, parcel), is_waiting(plan.slots, parcel)
  claim every slot: Int {
    every way: Pairing {
      if way.parcel == parcel
          and is_way(base, plan, slot, way)
          and would_help(base, plan, slot, way) {
        result
      }
    }
  }

  flights = forecast(base, plan)
  to_beat = time_to_beat(base, plan, flights, parcel)
  board = urgent_board(base, plan, flights, parcel)
  for done, slot in board.free_slots {
    invariant every tried in board.free_slots[..done] { has_no_way_in(base, plan, tried, parcel) }

    ways = openings_before(base, board.ready, [slot], parcel, to_beat)
    for count, way in ways {
      invariant every tried in ways[..count] { not is_way(base, plan, tried.slot, tried.pairing) }

      if make_room(base, plan, flights, way) is not none { return true }
    }
  }

  false
}

// That parcel would be set back even among just the flights that are sure to stay and fly.
fn must_cost(base: Base, plan: Plan, before: [Flight], room: LastResort, cost: Setback) -> Bool {
  fewest =
    plan.without(it => it.parcel != cost.parcel and not is_on_ready_flight(before, it.parcel))
  changed = room.applied_to(fewest)
  after = forecast(base, changed)
  if is_on_ready_flight(after, cost.parcel) { return false }
  soonest = soonest_delivery(base, changed, after, cost.parcel) else return true
  soonest > cost.was
}
