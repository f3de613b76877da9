// The swaps that are worth trying for a parcel that's in trouble. Most of them won't help, and
// some would do harm, so ordinary_swaps.stet decides among them.
import ./base { Base }
import ./battery { BatteryId }
import ./clashes { Clash }
import ./forecast { Flight, flight_of, forecast }
import ./openings { openings }
import ./parcel { ParcelId }
import ./plan { Pairing, Plan }
import ./readiness { is_open }
import ./safety { fills_no_closed_slot }

// A flight's new slot, aircraft and battery. Its parcel says which flight it is.
pub data Change { slot: Int, pairing: Pairing }
pub data Swap { changes: List<Change> }

pub fn Swap.applied_to(self, plan: Plan) -> Plan {
  claim result == after_changes(plan, @changes)
  claim every base: Base {
    if @uses_open_slots(base) { fills_no_closed_slot(base, plan, result) }
  }

  var changed = copy plan
  for change in @changes { changed = changed.filling(change.slot, change.pairing) }

  changed
}

pub spec fn after_changes(plan: Plan, changes: [Change]) -> Plan {
  last = changes.last() else return plan
  after_changes(plan, changes[..changes.size - 1]).filling(last.slot, last.pairing)
}

// Each of its changes gives a flight another slot, aircraft or battery.
pub spec fn Swap.has_no_empty_step(self, plan: Plan) -> Bool {
  every change in @changes { plan.slots.get(change.slot) != some(some(change.pairing)) }
}

pub spec fn Swap.uses_open_slots(self, base: Base) -> Bool {
  every change in @changes { is_open(base, change.slot) }
}

pub fn worth_trying(base: Base, plan: Plan, clashes: [Clash], parcel: ParcelId) -> List<Swap> {
  claim every swap in result { swap.has_no_empty_step(plan) and swap.uses_open_slots(base) }

  flights = forecast(base, plan)
  own = flight_of(flights, parcel)
  weakest_first = base.batteries.keys().sorted_by(id => base.batteries[id].capacity())

  var swaps = List<Swap>()
  for other in flights {
    is_clashing = clashes.any(clash => clash.slot == other.slot and clash.long_parcel == parcel)
    is_blocking = own is some(held) and blocks(base, other, held)
    if other.pairing.parcel == parcel or is_clashing or is_blocking {
      swaps.append(refits(base, plan, other))
    }

    if own is some(held) and held.slot != other.slot {
      swaps.push(trade_slots(other, held))
      spares = if is_clashing { weakest_first } else { [held.pairing.battery] }
      swaps.append(spares.map(spare => hand_over_battery(other, held, spare)))
    }
  }

  swaps
    .filter(swap => swap.changes.all(it => base.is_open(it.slot)))
    .map(swap => Swap { changes: swap.changes.filter(it => plan.slots[it.slot] != it.pairing) })
}

fn blocks(base: Base, earlier: Flight, held: Flight) -> Bool {
  has_aircraft = earlier.pairing.aircraft == held.pairing.aircraft
    and earlier.lands_at + base.settings.turnaround_minutes > held.launches_at
  has_battery =
    earlier.pairing.battery == held.pairing.battery and earlier.full_again_at > held.launches_at
  earlier.has_left_before(held.launches_at) and (has_aircraft or has_battery)
}

// Other ways to fly one parcel. For each slot that's open to it, there's the pairing that changes
// least and the one with the weakest battery.
fn refits(base: Base, plan: Plan, flight: Flight) -> List<Swap> {
  was = flight.pairing
  others = forecast(base, plan.without(pairing => pairing == was))

  var swaps = List<Swap>()
  for slot in plan.slots_open_to(was.parcel) {
    choices = openings(base, others, slot, was.parcel)
    nearest = choices.min_by(it => (it.pairing.differences(was), it.capacity)) else continue
    weakest = choices.min_by(it => (it.capacity, it.pairing.differences(was))) else continue
    swaps.push(Swap { changes: [Change { slot, pairing: nearest.pairing }] })
    if weakest != nearest {
      swaps.push(Swap { changes: [Change { slot, pairing: weakest.pairing }] })
    }
  }

  swaps
}

fn trade_slots(first: Flight, second: Flight) -> Swap {
  Swap {
    changes: [
      Change { slot: second.slot, pairing: first.pairing },
      Change { slot: first.slot, pairing: second.pairing },
    ],
  }
}

fn hand_over_battery(giver: Flight, taker: Flight, spare: BatteryId) -> Swap {
  Swap {
    changes: [
      Change { slot: giver.slot, pairing: Pairing { ..giver.pairing, battery: spare } },
      Change {
        slot: taker.slot,
        pairing: Pairing { ..taker.pairing, battery: giver.pairing.battery },
      },
    ],
  }
}
