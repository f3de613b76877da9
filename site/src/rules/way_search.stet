// Finds the slots, aircraft and batteries that a last resort might take, with the best first. Each
// fits among the urgent flights, and making_room.stet then deals with the routine ones.
import ./base { Base }
import ./forecast { Flight, flight_of, forecast, is_on_ready_flight }
import ./harm { is_stranded }
import ./openings { fits_among, openings, soonest_delivery, would_hold }
import ./parcel { ParcelId }
import ./plan { Pairing, Plan }
import ./readiness { delivery, flies, is_urgent }
import ./safety { has_own_figures, is_forecast }
import ./ways { is_way, other_urgent, would_help }

part proofs/way_search

// The most prompt are first. Among those, the ones that fit the board as it is come before the ones
// that only have to fit the ready urgent flights.
pub fn ways_to_try(base: Base, plan: Plan, flights: [Flight], parcel: ParcelId) -> List<Flight> {
  proved require is_forecast(base, plan, flights), is_stranded(base, plan, parcel)
  claim every way in result {
    way.slot >= 0
      and way.pairing.parcel == parcel
      and has_own_figures(base, way)
      and would_help(base, plan, way.slot, way.pairing)
  }

  claim every slot: Int {
    every pairing: Pairing {
      if pairing.parcel == parcel
          and is_way(base, plan, slot, pairing)
          and would_help(base, plan, slot, pairing) {
        any way in result { way.slot == slot and way.pairing == pairing }
      }
    }
  }

  claim every later in 0..result.size {
    every earlier in 0..later {
      is_as_prompt_as(result[earlier], result[later], flight_of(flights, parcel))
    }
  }

  planned = flight_of(flights, parcel)
  to_beat = time_to_beat(base, plan, flights, parcel)
  board = urgent_board(base, plan, flights, parcel)
  among_urgent = openings_before(base, board.ready, board.free_slots, parcel, to_beat)
  spec needed = among_urgent

  // A waiting parcel has nothing to gain from the board as it is.
  ways = if planned is some(held) {
    as_it_is = openings_before(base, flights, plan.slots_open_to(parcel), parcel, none)
    nearest_first(as_it_is, held) + nearest_first(among_urgent, held)
  } else {
    among_urgent.sorted_by(way => (flights_in_way(base, flights, way), way.capacity))
  }

  in_order = most_prompt_first(ways, planned)
  prove every way in needed { in_order.has(way) }
  in_order
}

fn most_prompt_first(ways: [Flight], planned: read Flight?) -> List<Flight> {
  claim every way in result { ways.has(way) }
  claim every way in ways { result.has(way) }
  claim every later in 0..result.size {
    every earlier in 0..later { is_as_prompt_as(result[earlier], result[later], planned) }
  }

  late = ways.filter(way => not keeps_to_plan(way, planned))
  ways.filter(way => keeps_to_plan(way, planned)) + late.sorted_by(way => way.delivers_at)
}

// It leaves and arrives no later than planned. A waiting parcel has no plan to keep to.
fn keeps_to_plan(way: Flight, planned: read Flight?) -> Bool {
  planned is some(was) and way.slot <= was.slot and way.delivers_at <= was.delivers_at
}

// All the ways that keep to the plan are as prompt as each other. The rest go by arrival.
pub fn is_as_prompt_as(way: Flight, other: Flight, planned: read Flight?) -> Bool {
  keeps_to_plan(way, planned)
    or (not keeps_to_plan(other, planned) and way.delivers_at <= other.delivers_at)
}

fn nearest_first(ways: [Flight], planned: Flight) -> List<Flight> {
  ways.sorted_by(way => {
    moves = if way.slot == planned.slot { 0 } else { 1 }
    (moves + way.pairing.differences(planned.pairing), way.delivers_at, way.capacity)
  })
}

fn flights_in_way(base: Base, flights: [Flight], way: Flight) -> Int {
  flights.count(other => {
    other.slot == way.slot
      or would_hold(base, way, other)
      or (other.is_ready() and would_hold(base, other, way))
  })
}

// When an empty slot would deliver a waiting parcel. Any time will do for a held one.
pub fn time_to_beat(base: Base, plan: Plan, flights: [Flight], parcel: ParcelId) -> Int? {
  proved require is_forecast(base, plan, flights), is_stranded(base, plan, parcel)
  claim if flight_of(flights, parcel) is not none { result is none }
  claim every slot: Int {
    every way: Pairing {
      if way.parcel == parcel {
        would_help(base, plan, slot, way) == delivers_before(base, slot, way, result)
      }
    }
  }

  if flight_of(flights, parcel) is not none { return none }
  soonest_delivery(base, plan, flights, parcel)
}

fn beats(minute: Int, to_beat: Int?) -> Bool { minute < (to_beat else return true) }

// What a way has to fit once the routine flights are off the board: the urgent flights that are
// ready, and the slots that no other urgent parcel has.
pub data UrgentBoard { ready: List<Flight>, free_slots: List<Int> }

pub fn urgent_board(base: Base, plan: Plan, flights: [Flight], parcel: ParcelId) -> UrgentBoard {
  proved require is_forecast(base, plan, flights), is_stranded(base, plan, parcel)
  claim every slot in result.free_slots { slot >= 0 }
  claim every slot: Int {
    every pairing: Pairing {
      if pairing.parcel == parcel and is_way(base, plan, slot, pairing) {
        result.free_slots.has(slot) and fits_among(base, result.ready, slot, pairing)
      }
    }
  }

  urgent_only = plan.without(it => not base.parcels[it.parcel].is_urgent)
  firm = urgent_only.without(it => not is_on_ready_flight(flights, it.parcel))
  ready = forecast(base, firm)
  proof every_way_fits(base, plan, firm, ready, parcel)
  UrgentBoard { ready, free_slots: urgent_only.slots_open_to(parcel) }
}

// The openings in these slots that would deliver the parcel before `to_beat`, if there's one.
pub fn openings_before(
  base: Base,
  flights: [Flight],
  slots: [Int],
  parcel: ParcelId,
  to_beat: Int?,
) -> List<Flight> {
  proved require every slot in slots { slot >= 0 }
  claim every way in result {
    way.slot >= 0
      and way.pairing.parcel == parcel
      and has_own_figures(base, way)
      and delivers_before(base, way.slot, way.pairing, to_beat)
  }

  claim every slot in slots {
    every pairing: Pairing {
      if pairing.parcel == parcel
          and fits_among(base, flights, slot, pairing)
          and delivers_before(base, slot, pairing, to_beat) {
        any way in result { way.slot == slot and way.pairing == pairing }
      }
    }
  }

  quickest = base.least_minutes_out(base.parcels[parcel]) else return []
  proof none_is_quicker(base, flights, parcel, quickest)
  in_time = slots.filter(slot => beats(base.settings.launch_time(slot) + quickest, to_beat))
  found = in_time.flat_map(slot => openings(base, flights, slot, parcel))
  found.filter(way => beats(way.delivers_at, to_beat))
}
