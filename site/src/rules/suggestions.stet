// Chooses the swap to suggest for a parcel that's held, or whose battery a short trip has taken.
import ./base { Base }
import ./clashes { Clash, clashes }
import ./fairness { keeps_ready_flights, keeps_urgent_chances, keeps_urgent_times }
import ./forecast { Flight, flight_of, forecast, is_on_ready_flight }
import ./line_up { keeps_line_up, line_up }
import ./parcel { ParcelId }
import ./plan { Plan }
import ./swaps { Swap }

// The fields after `swap` are its costs, with the one that matters most first.
data Candidate {
  swap: Swap,
  held: Int,
  clashes: Int,
  minutes_moved: Int,
  parts_changed: Int,
  bystanders: Int,
}

pub fn suggest(base: Base, plan: Plan, parcel: ParcelId) -> Swap? {
  // No urgent parcel loses its place on the board, leaves later or arrives later.
  claim if result is some(swap) {
    every was in forecast(base, plan) {
      not was.is_urgent or any now in forecast(base, swap.applied_to(plan)) {
        now.pairing.parcel == was.pairing.parcel
          and now.launches_at <= was.launches_at
          and now.delivers_at <= was.delivers_at
      }
    }
  }

  // No clinic whose flight was ready is left without one.
  claim if result is some(swap) {
    every was in forecast(base, plan) {
      not was.is_ready() or any now in forecast(base, swap.applied_to(plan)) {
        now.pairing.parcel == was.pairing.parcel and now.is_ready()
      }
    }
  }

  if base.parcels.get(parcel)?.is_urgent == true { return rescue_for(base, plan, parcel) }
  needs = urgent_needs(base, plan)
  for swap in helpful_swaps(base, plan, parcel) {
    changed = swap.applied_to(plan)
    if is_fair(base, plan, changed) and needs.are_kept(base, plan, changed) { return swap }
  }

  none
}

fn rescue_for(base: Base, plan: Plan, parcel: ParcelId) -> Swap? {
  for swap in helpful_swaps(base, plan, parcel) {
    if is_fair(base, plan, swap.applied_to(plan)) { return swap }
  }

  none
}

// The swaps that are on offer for urgent parcels, and the flights that they could have between
// them. Nothing that's proposed for a routine parcel may spoil either.
pub data UrgentNeeds { rescues: List<Swap> = [], lined_up: List<Flight> = [] }

pub fn urgent_needs(base: Base, plan: Plan) -> UrgentNeeds {
  UrgentNeeds { rescues: urgent_rescues(base, plan), lined_up: forecast(base, line_up(base, plan)) }
}

pub fn UrgentNeeds.are_kept(self, base: Base, plan: Plan, changed: Plan) -> Bool {
  @rescues.all(rescue => still_works(base, rescue, plan, changed))
    and keeps_line_up(base, @lined_up, changed)
}

fn urgent_rescues(base: Base, plan: Plan) -> List<Swap> {
  flights = forecast(base, plan)
  base.parcels.filter_map((id, parcel) => {
    if not parcel.is_urgent or is_on_ready_flight(flights, id) { return none }
    rescue_for(base, plan, id)
  })
}

fn still_works(base: Base, rescue: Swap, plan: Plan, changed: Plan) -> Bool {
  with_both = rescue.applied_to(changed)
  is_fair(base, changed, with_both) and is_fair(base, rescue.applied_to(plan), with_both)
}

fn is_fair(base: Base, plan: Plan, changed: Plan) -> Bool {
  (before, after) = (forecast(base, plan), forecast(base, changed))
  keeps_ready_flights(before, after)
    and keeps_urgent_times(before, after)
    and keeps_urgent_chances(base, plan, changed)
}

// The swaps that would help the parcel, with the best first.
fn helpful_swaps(base: Base, plan: Plan, parcel: ParcelId) -> List<Swap> {
  before = forecast(base, plan)
  clashes_before = clashes(base, plan, before)
  is_waiting = plan.slot_of(parcel) is none

  var helpful = List<Candidate>()
  for swap in swaps.worth_trying(base, plan, clashes_before, parcel) {
    changed = swap.applied_to(plan)
    after = forecast(base, changed)
    if not is_waiting and not is_on_ready_flight(after, parcel) { continue }
    clashes_after = clashes(base, changed, after)
    if is_waiting and not eases_clashes(clashes_before, clashes_after, parcel) { continue }
    helpful.push(weigh(swap, parcel, before, after, clashes_after.size))
  }

  helpful.sort_by(it => (it.held, it.clashes, it.minutes_moved, it.parts_changed, it.bystanders))
  helpful.map(it => it.swap)
}

// Passing a clash on to another parcel doesn't count, or two suggestions could undo each other.
fn eases_clashes(before: [Clash], after: [Clash], parcel: ParcelId) -> Bool {
  after.size < before.size
    and after.count(it => it.long_parcel == parcel) < before.count(it => it.long_parcel == parcel)
}

fn weigh(
  swap: Swap,
  parcel: ParcelId,
  before: [Flight],
  after: [Flight],
  clash_count: Int,
) -> Candidate {
  var minutes_moved = 0, parts_changed = 0
  for change in swap.changes {
    was = flight_of(before, change.pairing.parcel) else panic("a swap added a flight")
    now = flight_of(after, change.pairing.parcel) else panic("a swap dropped a flight")
    minutes_moved += (now.launches_at - was.launches_at).abs()
    parts_changed += now.pairing.differences(was.pairing)
  }

  held = after.count(flight => not flight.is_ready())
  bystanders = swap.changes.count(change => change.pairing.parcel != parcel)
  Candidate { swap, held, clashes: clash_count, minutes_moved, parts_changed, bystanders }
}
