// When the short-trip warning is due. None of this runs: `clashes` is proved to meet it.
import ./aircraft { AircraftId }
import ./base { Base }
import ./battery { BatteryId }
import ./clashes { Clash, Taker }
import ./parcel { ParcelId }
import ./plan { Plan }
import ./readiness {
  can_carry, capacity_at, capacity_left, energy_of, flies, full_again, has_left, is_above_reserve,
  is_free, is_full, is_in_service, is_open, is_packed, is_waiting, launch, recharged, trip_of,
}

pub spec fn is_clash(base: Base, plan: Plan, clash: Clash) -> Bool {
  opaque

  any short: Taker {
    is_taker(base, plan, short) and is_clash_with(base, plan, short, clash)
  }
}

// It's a ready flight, or one that has left with a battery that's still in service.
pub spec fn is_taker(base: Base, plan: Plan, short: Taker) -> Bool {
  is_ready_taker(base, plan, short) or is_launched_taker(base, short)
}

pub spec fn is_ready_taker(base: Base, plan: Plan, short: Taker) -> Bool {
  opaque

  flies(base, plan.slots, short.slot)
    and plan.slots[short.slot] is some(pairing)
    and short.parcel == pairing.parcel
    and short.capacity == capacity_at(base, plan.slots, short.slot, pairing.battery)
    and short.full_again_at == recharged(base, short.slot, pairing)
}

pub spec fn is_launched_taker(base: Base, short: Taker) -> Bool {
  opaque

  any it in base.launches {
    is_in_service(base, it.pairing.battery)
      and short.slot == it.slot
      and short.parcel == it.pairing.parcel
      and short.capacity == capacity_left(base, it.pairing.battery)
      and short.full_again_at == full_again(base, it)
  }
}

pub spec fn is_clash_with(base: Base, plan: Plan, short: Taker, clash: Clash) -> Bool {
  opaque

  near = base.parcels.get(short.parcel) else return false
  far = base.parcels.get(clash.long_parcel) else return false

  clash.slot == short.slot
    and not has_left(base, clash.long_parcel)
    and near.distance < far.distance
    and clash.wanted_at < short.full_again_at
    and any slot in 0..plan.slots.size {
      launch(base, slot) == clash.wanted_at and any energy: Int {
        would_need(base, plan, clash.long_parcel, clash.slot, slot, energy)
          and is_above_reserve(base, short.capacity, energy)
          and not has_fit_battery(base, plan, slot, energy)
      }
    }
}

pub spec fn has_fit_battery(base: Base, plan: Plan, slot: Int, energy: Int) -> Bool {
  opaque

  any id: BatteryId {
    is_in_service(base, id)
      and is_full(base, plan.slots, slot, id)
      and is_above_reserve(base, capacity_at(base, plan.slots, slot, id), energy)
  }
}

// The parcel would leave in this slot, which is later than `after`, and use this much energy. One
// that's waiting would take the next slot that it could, on the aircraft that uses least.
pub spec fn would_need(
  base: Base,
  plan: Plan,
  parcel: ParcelId,
  after: Int,
  slot: Int,
  energy: Int,
) -> Bool {
  opaque

  if not 0 <= after < slot < plan.slots.size or not is_open(base, slot) { return false }
  if plan.slots[slot] is some(long) {
    return long.parcel == parcel and energy == energy_of(base, long)
  }

  is_next = every sooner in after + 1..slot { not could_leave(base, plan, parcel, sooner) }
  is_waiting(plan.slots, parcel)
    and is_next
    and is_packed(base, slot, parcel)
    and is_least_energy(base, plan, parcel, slot, energy)
}

pub spec fn could_leave(base: Base, plan: Plan, parcel: ParcelId, slot: Int) -> Bool {
  0 <= slot < plan.slots.size
    and plan.slots[slot] is none
    and is_open(base, slot)
    and is_packed(base, slot, parcel)
    and any id: AircraftId { could_take(base, plan, parcel, slot, id) }
}

pub spec fn is_least_energy(
  base: Base,
  plan: Plan,
  parcel: ParcelId,
  slot: Int,
  energy: Int,
) -> Bool {
  one_uses_it = any id: AircraftId {
    could_take(base, plan, parcel, slot, id) and trip_of(base, parcel, id).energy == energy
  }

  one_uses_it and every id: AircraftId {
    if could_take(base, plan, parcel, slot, id) { trip_of(base, parcel, id).energy >= energy }
  }
}

pub spec fn could_take(
  base: Base,
  plan: Plan,
  parcel: ParcelId,
  slot: Int,
  id: AircraftId,
) -> Bool {
  opaque

  can_carry(base, parcel, id) and is_free(base, plan.slots, slot, id)
}
