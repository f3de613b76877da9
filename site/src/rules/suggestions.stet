// Chooses a harmless swap for a parcel that's held, or whose battery a short trip has taken.
import ./base { Base }
import ./clashes { Clash, clashes }
import ./fairness { brings_forward, is_fair, launches_new_routine_flight }
import ./forecast { Flight, flight_of, forecast, is_on_ready_flight }
import ./harm { could_deliver_sooner, has_new_routine_flight, is_harmless, is_stranded }
import ./line_up { arrives_as_soon, delivers_as_soon, keeps_line_up, line_up, lines_up_as_soon }
import ./parcel { ParcelId }
import ./plan { Plan }
import ./readiness { is_ready, is_urgent }
import ./safety
import ./swaps { Swap }

part proofs/suggestions

// The fields after `swap` are its costs, with the one that matters most first.
data Candidate {
  swap: Swap,
  held: Int,
  clashes: Int,
  minutes_moved: Int,
  parts_changed: Int,
  bystanders: Int,
}

pub fn suggest(base: Base, plan: Plan, parcel: ParcelId) -> Swap? {
  // No urgent parcel loses its place on the board, leaves later or arrives later.
  claim if result is some(swap) {
    every was in forecast(base, plan) {
      not was.is_urgent or any now in forecast(base, swap.applied_to(plan)) {
        now.pairing.parcel == was.pairing.parcel
          and now.launches_at <= was.launches_at
          and now.delivers_at <= was.delivers_at
      }
    }
  }

  // No clinic whose flight was ready is left without one.
  claim if result is some(swap) {
    every was in forecast(base, plan) {
      not was.is_ready() or any now in forecast(base, swap.applied_to(plan)) {
        now.pairing.parcel == was.pairing.parcel and now.is_ready()
      }
    }
  }

  // Each urgent parcel that's still waiting or held could be delivered as soon as it could before.
  claim if result is some(swap) { is_harmless(base, plan, swap.applied_to(plan)) }

  // A routine parcel's swap also leaves them what they need between them, and their own swaps.
  claim if result is some(swap) and not is_urgent(base, parcel) {
    yields_to_urgent(base, plan, swap.applied_to(plan))
  }

  // If the dispatcher then follows the board's advice, none of them arrives later for it.
  claim if result is some(swap) and not is_urgent(base, parcel) {
    arrives_as_soon(base, as_advised(base, plan), plan, as_advised(base, swap.applied_to(plan)))
  }

  // Whomever a swap is for, it gives no routine flight what they need between them.
  claim if result is some(swap) { puts_line_up_first(base, plan, swap.applied_to(plan)) }

  // So the swap that's protected is the one that the dispatcher is shown.
  claim if is_urgent(base, parcel) { result == rescue_for(base, plan, parcel) }

  // A held parcel's swap makes it ready.
  claim if result is some(swap) and plan.slot_of(parcel) is not none {
    is_ready(base, swap.applied_to(plan).slots, parcel)
  }

  // A waiting parcel's swap lets it be delivered sooner, or at all.
  claim if result is some(swap) and plan.slot_of(parcel) is none {
    could_deliver_sooner(base, plan, swap.applied_to(plan), parcel)
  }

  claim if result is some(swap) { swap.has_no_empty_step(plan) and swap.uses_open_slots(base) }

  if base.parcels.get(parcel)?.is_urgent == true { return rescue_for(base, plan, parcel) }
  needs = urgent_needs(base, plan)
  advised = line_up(base, needs.in_turn.applied_to(plan))
  for swap in helpful_swaps(base, plan, parcel) {
    changed = swap.applied_to(plan)
    if not is_fair(base, plan, changed) or not needs.are_kept(base, plan, changed) { continue }
    proof kept_needs_yield(base, plan, changed, needs)
    if delivers_as_soon(base, advised, plan, as_advised(base, changed)) { return swap }
  }

  none
}

// Nothing that's proposed for a routine parcel may spoil the urgent parcels' line-up, or their
// swaps, whether the dispatcher takes one of those or all of them.
pub spec fn yields_to_urgent(base: Base, plan: Plan, changed: Plan) -> Bool {
  opaque

  spares_each_rescue = every parcel: ParcelId {
    if is_stranded(base, plan, parcel) and rescue_for(base, plan, parcel) is some(rescue) {
      is_unspoiled(base, rescue, plan, changed)
    }
  }

  all = rescues_in_turn(base, plan)
  spares_all_rescues = all.applied_to(plan) == plan or is_unspoiled(base, all, plan, changed)

  lines_up_as_soon(base, line_up(base, plan), changed) and spares_each_rescue and spares_all_rescues
}

spec fn puts_line_up_first(base: Base, plan: Plan, changed: Plan) -> Bool {
  not has_new_routine_flight(base, plan, changed)
    or lines_up_as_soon(base, line_up(base, plan), changed)
}

// It does no harm after the change, and ends no worse than it would have without the change.
pub spec fn is_unspoiled(base: Base, rescue: Swap, plan: Plan, changed: Plan) -> Bool {
  opaque

  with_both = rescue.applied_to(changed)
  is_harmless(base, changed, with_both) and is_harmless(base, rescue.applied_to(plan), with_both)
}

fn rescue_for(base: Base, plan: Plan, parcel: ParcelId) -> Swap? {
  claim if result is some(swap) { is_fair(base, plan, swap.applied_to(plan)) }
  claim if result is some(swap) { is_harmless(base, plan, swap.applied_to(plan)) }
  claim if result is some(swap) { puts_line_up_first(base, plan, swap.applied_to(plan)) }
  claim if result is some(swap) { helps(base, plan, parcel, swap) }

  for swap in helpful_swaps(base, plan, parcel) {
    changed = swap.applied_to(plan)
    if not is_fair(base, plan, changed) { continue }
    if not launches_new_routine_flight(base, plan, changed) { return swap }
    if keeps_line_up(base, forecast(base, line_up(base, plan)), changed) { return swap }
  }

  none
}

// What the dispatcher would do by taking the top urgent swap until there's none. Two may name the
// same spare, so each is worked out after those before it. This ends, since each makes a held
// flight ready or leaves fewer clashes, and none holds a flight.
fn rescues_in_turn(base: Base, plan: Plan) -> Swap {
  claim is_harmless(base, plan, swaps.after_changes(plan, result.changes))

  var all = Swap { changes: [] }, so_far = copy plan
  while top_rescue(base, so_far) is some(rescue) {
    invariant so_far == swaps.after_changes(plan, all.changes) and is_harmless(base, plan, so_far)

    all.changes.extend(rescue.changes)
    so_far = rescue.applied_to(so_far)
  }

  all
}

fn top_rescue(base: Base, plan: Plan) -> Swap? {
  claim if result is some(swap) { is_harmless(base, plan, swap.applied_to(plan)) }

  flights = forecast(base, plan)
  for parcel in parcels_in_trouble(flights, clashes(base, plan, flights)) {
    if base.parcels[parcel].is_urgent and rescue_for(base, plan, parcel) is some(swap) {
      return swap
    }
  }

  none
}

// The held parcels in the order of launch, and then the waiting ones that have lost their battery.
pub fn parcels_in_trouble(flights: [Flight], found: [Clash]) -> Set<ParcelId> {
  held = flights.filter(it => not it.is_ready()).map(it => it.pairing.parcel)
  Set.of(held + found.map(it => it.long_parcel))
}

// The plan, once the urgent parcels' swaps are taken and those that are left have lined up.
fn as_advised(base: Base, plan: Plan) -> Plan {
  line_up(base, rescues_in_turn(base, plan).applied_to(plan))
}

// The swaps that are on offer for urgent parcels, each alone and all together, and the forecast of
// their line-up. They're worked out once, since many changes are tried against them.
pub data UrgentNeeds {
  rescues: List<Swap> = [],
  in_turn: Swap = Swap { changes: [] },
  lined_up: List<Flight> = [],
}

pub spec fn UrgentNeeds.are_those_of(self, base: Base, plan: Plan) -> Bool {
  safety.is_forecast(base, line_up(base, plan), @lined_up)
    and are_rescues(base, plan, @rescues)
    and @in_turn == rescues_in_turn(base, plan)
    and (@in_turn.applied_to(plan) == plan or @rescues.has(@in_turn))
}

spec fn are_rescues(base: Base, plan: Plan, rescues: [Swap]) -> Bool {
  are_harmless = every rescue in rescues { is_harmless(base, plan, rescue.applied_to(plan)) }
  are_harmless and every parcel: ParcelId { has_rescue_for(base, plan, rescues, parcel) }
}

spec fn has_rescue_for(base: Base, plan: Plan, rescues: [Swap], parcel: ParcelId) -> Bool {
  if not is_stranded(base, plan, parcel) { return true }
  rescue = rescue_for(base, plan, parcel) else return true
  rescues.has(rescue)
}

pub fn urgent_needs(base: Base, plan: Plan) -> UrgentNeeds {
  claim result.are_those_of(base, plan)

  var rescues = urgent_rescues(base, plan)
  in_turn = rescues_in_turn(base, plan)
  if in_turn.applied_to(plan) != plan and not rescues.has(in_turn) { rescues.push(in_turn) }
  UrgentNeeds { rescues, in_turn, lined_up: forecast(base, line_up(base, plan)) }
}

pub fn UrgentNeeds.are_kept(self, base: Base, plan: Plan, changed: Plan) -> Bool {
  claim if result {
    every rescue in @rescues { is_unspoiled(base, rescue, plan, changed) }
  }

  claim if result { keeps_line_up(base, @lined_up, changed) }

  @rescues.all(rescue => still_works(base, rescue, plan, changed))
    and keeps_line_up(base, @lined_up, changed)
}

fn urgent_rescues(base: Base, plan: Plan) -> List<Swap> {
  claim are_rescues(base, plan, result)

  flights = forecast(base, plan)
  var rescues = List<Swap>()
  for id, parcel in base.parcels {
    invariant every done: ParcelId { _rest.has(done) or has_rescue_for(base, plan, rescues, done) }

    proof forecast.readiness_agrees(base, plan, flights, id)
    if not parcel.is_urgent or is_on_ready_flight(flights, id) { continue }
    if rescue_for(base, plan, id) is some(rescue) { rescues.push(rescue) }
  }

  rescues
}

fn still_works(base: Base, rescue: Swap, plan: Plan, changed: Plan) -> Bool {
  claim result == is_unspoiled(base, rescue, plan, changed)

  with_both = rescue.applied_to(changed)
  is_fair(base, changed, with_both) and is_fair(base, rescue.applied_to(plan), with_both)
}

spec fn helps(base: Base, plan: Plan, parcel: ParcelId, swap: Swap) -> Bool {
  if not swap.has_no_empty_step(plan) or not swap.uses_open_slots(base) { return false }
  changed = swap.applied_to(plan)
  if plan.slot_of(parcel) is none { return could_deliver_sooner(base, plan, changed, parcel) }
  is_ready(base, changed.slots, parcel)
}

// The swaps that would help the parcel, with the best first.
fn helpful_swaps(base: Base, plan: Plan, parcel: ParcelId) -> List<Swap> {
  claim every swap in result { helps(base, plan, parcel, swap) }

  before = forecast(base, plan)
  clashes_before = clashes(base, plan, before)
  is_waiting = plan.slot_of(parcel) is none

  var helpful = List<Candidate>()
  for swap in swaps.worth_trying(base, plan, clashes_before, parcel) {
    invariant every found in helpful { helps(base, plan, parcel, found.swap) }

    changed = swap.applied_to(plan)
    after = forecast(base, changed)
    proof forecast.readiness_agrees(base, changed, after, parcel)

    // A swap makes a held parcel ready, and leaves a waiting one for the dispatcher to place.
    if is_on_ready_flight(after, parcel) == is_waiting { continue }
    clashes_after = clashes(base, changed, after)
    if is_waiting and not eases_clashes(clashes_before, clashes_after, parcel) { continue }
    if is_waiting and not brings_forward(base, plan, changed, parcel) { continue }
    helpful.push(weigh(swap, parcel, before, after, clashes_after.size))
  }

  helpful.sort_by(it => (it.held, it.clashes, it.minutes_moved, it.parts_changed, it.bystanders))
  helpful.map(it => it.swap)
}

// Passing a clash on to another parcel doesn't count, or two suggestions could undo each other.
fn eases_clashes(before: [Clash], after: [Clash], parcel: ParcelId) -> Bool {
  after.size < before.size
    and after.count(it => it.long_parcel == parcel) < before.count(it => it.long_parcel == parcel)
}

fn weigh(
  swap: Swap,
  parcel: ParcelId,
  before: [Flight],
  after: [Flight],
  clash_count: Int,
) -> Candidate {
  var minutes_moved = 0, parts_changed = 0
  for change in swap.changes {
    was = flight_of(before, change.pairing.parcel) else panic("a swap added a flight")
    now = flight_of(after, change.pairing.parcel) else panic("a swap dropped a flight")
    minutes_moved += (now.launches_at - was.launches_at).abs()
    parts_changed += now.pairing.differences(was.pairing)
  }

  held = after.count(flight => not flight.is_ready())
  bystanders = swap.changes.count(change => change.pairing.parcel != parcel)
  Candidate { swap, held, clashes: clash_count, minutes_moved, parts_changed, bystanders }
}
