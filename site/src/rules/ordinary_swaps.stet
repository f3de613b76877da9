// Chooses the ordinary swap for a parcel that's held, or whose battery a short trip has taken. It
// changes one or two flights, holds none that's ready, and delays no urgent parcel.
import ./base { Base }
import ./clashes { Clash, clashes }
import ./harm_checks { brings_forward, does_no_harm }
import ./forecast { Flight, flight_of, forecast, is_on_ready_flight }
import ./harm { could_deliver_sooner, is_harmless }
import ./overdue { gives_urgent_nothing_overdue }
import ./parcel { ParcelId }
import ./plan { Plan }
import ./protection { passes_as_routine_swap, passes_as_urgent_swap }
import ./readiness { is_ready, is_urgent }
import ./swaps { Swap }
import ./urgent_needs { routine_turn }
import ./yielding { puts_line_up_first, yields_to_urgent }

// The fields after `swap` are its costs, with the one that matters most first.
data Candidate {
  swap: Swap,
  held: Int,
  clashes: Int,
  minutes_moved: Int,
  parts_changed: Int,
  bystanders: Int,
}

pub fn ordinary_swap(base: Base, plan: Plan, parcel: ParcelId) -> Swap? {
  // No urgent parcel loses its place on the board, leaves later or arrives later.
  claim if result is some(swap) {
    every was in forecast(base, plan) {
      not was.is_urgent or any now in forecast(base, swap.applied_to(plan)) {
        now.pairing.parcel == was.pairing.parcel
          and now.launches_at <= was.launches_at
          and now.delivers_at <= was.delivers_at
      }
    }
  }

  // No clinic whose flight was ready is left without one.
  claim if result is some(swap) {
    every was in forecast(base, plan) {
      not was.is_ready() or any now in forecast(base, swap.applied_to(plan)) {
        now.pairing.parcel == was.pairing.parcel and now.is_ready()
      }
    }
  }

  // Each urgent parcel that's still waiting or held could be delivered as soon as it could before.
  claim if result is some(swap) { is_harmless(base, plan, swap.applied_to(plan)) }

  // A routine parcel's swap also leaves them what they need between them, and what their cards
  // offer.
  claim if result is some(swap) and not is_urgent(base, parcel) {
    yields_to_urgent(base, plan, swap.applied_to(plan))
  }

  // Nor does it hand an urgent flight an aircraft or a battery that's overdue.
  claim if result is some(swap) and not is_urgent(base, parcel) {
    gives_urgent_nothing_overdue(base, plan, swap.applied_to(plan))
  }

  // Whomever a swap is for, it gives no routine flight what they need between them.
  claim if result is some(swap) { puts_line_up_first(base, plan, swap.applied_to(plan)) }

  // So the swap that routine parcels wait for is the one that the urgent parcel's card shows.
  claim if is_urgent(base, parcel) { result == ordinary_swap_for_urgent(base, plan, parcel) }

  // A held parcel's swap makes it ready.
  claim if result is some(swap) and plan.slot_of(parcel) is not none {
    is_ready(base, swap.applied_to(plan).slots, parcel)
  }

  // A waiting parcel's swap lets it be delivered sooner, or at all.
  claim if result is some(swap) and plan.slot_of(parcel) is none {
    could_deliver_sooner(base, plan, swap.applied_to(plan), parcel)
  }

  claim if result is some(swap) { swap.has_no_empty_step(plan) and swap.uses_open_slots(base) }

  if base.parcels.get(parcel)?.is_urgent == true {
    return ordinary_swap_for_urgent(base, plan, parcel)
  }

  :go_ahead(needs) = routine_turn(base, plan) else return none
  helpful_swaps(base, plan, parcel)
    .first_where(swap => passes_as_routine_swap(base, plan, needs, swap.applied_to(plan)))
}

pub fn ordinary_swap_for_urgent(base: Base, plan: Plan, parcel: ParcelId) -> Swap? {
  claim if result is some(swap) { does_no_harm(base, plan, swap.applied_to(plan)) }
  claim if result is some(swap) { is_harmless(base, plan, swap.applied_to(plan)) }
  claim if result is some(swap) { puts_line_up_first(base, plan, swap.applied_to(plan)) }
  claim if result is some(swap) { helps(base, plan, parcel, swap) }

  helpful_swaps(base, plan, parcel)
    .first_where(swap => passes_as_urgent_swap(base, plan, swap.applied_to(plan)))
}

// The held parcels in the order of launch, and then the waiting ones that have lost their battery.
pub fn parcels_in_trouble(flights: [Flight], found: [Clash]) -> Set<ParcelId> {
  held = flights.filter(it => not it.is_ready()).map(it => it.pairing.parcel)
  Set.of(held + found.map(it => it.long_parcel))
}

spec fn helps(base: Base, plan: Plan, parcel: ParcelId, swap: Swap) -> Bool {
  if not swap.has_no_empty_step(plan) or not swap.uses_open_slots(base) { return false }
  changed = swap.applied_to(plan)
  if plan.slot_of(parcel) is none { return could_deliver_sooner(base, plan, changed, parcel) }
  is_ready(base, changed.slots, parcel)
}

// The swaps that would help the parcel, with the best first.
fn helpful_swaps(base: Base, plan: Plan, parcel: ParcelId) -> List<Swap> {
  claim every swap in result { helps(base, plan, parcel, swap) }

  before = forecast(base, plan)
  clashes_before = clashes(base, plan, before)
  is_waiting = plan.slot_of(parcel) is none

  var helpful = List<Candidate>()
  for swap in swaps.worth_trying(base, plan, clashes_before, parcel) {
    invariant every found in helpful { helps(base, plan, parcel, found.swap) }

    changed = swap.applied_to(plan)
    after = forecast(base, changed)
    proof forecast.readiness_agrees(base, changed, after, parcel)

    // A swap makes a held parcel ready, and leaves a waiting one for the dispatcher to place.
    if is_on_ready_flight(after, parcel) == is_waiting { continue }
    clashes_after = clashes(base, changed, after)
    if is_waiting and not eases_clashes(clashes_before, clashes_after, parcel) { continue }
    if is_waiting and not brings_forward(base, plan, changed, parcel) { continue }
    helpful.push(weigh(swap, parcel, before, after, clashes_after.size))
  }

  helpful.sort_by(it => (it.held, it.clashes, it.minutes_moved, it.parts_changed, it.bystanders))
  helpful.map(it => it.swap)
}

// Passing a clash on to another parcel doesn't count, or two swaps could undo each other.
fn eases_clashes(before: [Clash], after: [Clash], parcel: ParcelId) -> Bool {
  after.size < before.size
    and after.count(it => it.long_parcel == parcel) < before.count(it => it.long_parcel == parcel)
}

fn weigh(
  swap: Swap,
  parcel: ParcelId,
  before: [Flight],
  after: [Flight],
  clash_count: Int,
) -> Candidate {
  var minutes_moved = 0, parts_changed = 0
  for change in swap.changes {
    was = flight_of(before, change.pairing.parcel) else panic("a swap added a flight")
    now = flight_of(after, change.pairing.parcel) else panic("a swap dropped a flight")
    minutes_moved += (now.launches_at - was.launches_at).abs()
    parts_changed += now.pairing.differences(was.pairing)
  }

  held = after.count(flight => not flight.is_ready())
  bystanders = swap.changes.count(change => change.pairing.parcel != parcel)
  Candidate { swap, held, clashes: clash_count, minutes_moved, parts_changed, bystanders }
}
