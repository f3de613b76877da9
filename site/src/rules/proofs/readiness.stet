// What it takes to add a flight to the slots without holding another.
part of readiness

pub proof fn slots_launch_in_order(base: Base, first: Int, second: Int) {
  about launch(base, first), launch(base, second)
  claim (launch(base, first) < launch(base, second)) == (first < second)
}

pub proof fn more_to_spare(base: Base, capacity: Int, energy: Int, larger: Int, smaller: Int) {
  about is_above_reserve(base, capacity, energy), is_above_reserve(base, larger, smaller)
  claim if is_above_reserve(base, capacity, energy) and larger >= capacity and smaller <= energy {
    is_above_reserve(base, larger, smaller)
  }
}

// A flight that's added leaves a later one its aircraft, its battery, and enough capacity in that.
pub spec fn leaves_enough(
  base: Base,
  slot: Int,
  added: Pairing,
  later: Int,
  other: Pairing,
  capacity: Int,
) -> Bool {
  is_back = landing(base, slot, added) + base.settings.turnaround_minutes <= launch(base, later)
  is_recharged = recharged(base, slot, added) <= launch(base, later)
  is_strong = is_above_reserve(base, capacity - wear_of(base, added), energy_of(base, other))

  (other.aircraft != added.aircraft or is_back)
    and (other.battery != added.battery or (is_recharged and is_strong))
}

pub spec fn spares_slot(
  base: Base,
  slots: [Pairing?],
  slot: Int,
  added: Pairing,
  later: Int,
) -> Bool {
  if not 0 <= slot < later < slots.size or not flies(base, slots, later) { return true }
  other = slots[later] else return true
  leaves_enough(base, slot, added, later, other, capacity_at(base, slots, later, other.battery))
}

pub spec fn fits(base: Base, slots: [Pairing?], slot: Int, added: Pairing) -> Bool {
  could_fly(base, slots, slot, added)
    and every later in 0..slots.size { spares_slot(base, slots, slot, added, later) }
}

spec fn adds_before(base: Base, slots: [Pairing?], slot: Int, added: Pairing, end: Int) -> Bool {
  0 <= slot < slots.size and not flies(base, slots, slot) and every other in 0..end {
    flies(base, slots.with_item_at(slot, added), other)
      == (other == slot or flies(base, slots, other))
  }
}

proof fn adding_wears(
  base: Base,
  slots: [Pairing?],
  slot: Int,
  added: Pairing,
  end: Int,
  id: BatteryId,
) {
  require 0 <= end <= slots.size, adds_before(base, slots, slot, added, end)
  decreases end
  claim capacity_at(base, slots.with_item_at(slot, added), end, id)
    == capacity_at(base, slots, end, id)
      - if slot < end and id == added.battery { wear_of(base, added) } else { 0 }

  if end > 0 { adding_wears(base, slots, slot, added, end - 1, id) }
}

proof fn adding_decides_next(base: Base, slots: [Pairing?], slot: Int, added: Pairing, next: Int) {
  require 0 <= next < slots.size, adds_before(base, slots, slot, added, next)
  claim flies(base, slots.with_item_at(slot, added), next)
    == if next == slot {
      could_fly(base, slots, slot, added)
    } else {
      flies(base, slots, next) and spares_slot(base, slots, slot, added, next)
    }

  fuller = slots.with_item_at(slot, added)
  if fuller[next] is some(pairing) {
    adding_wears(base, slots, slot, added, next, pairing.battery)
    prove is_free(base, fuller, next, pairing.aircraft)
      == (is_free(base, slots, next, pairing.aircraft)
        and (next <= slot
          or pairing.aircraft != added.aircraft
          or landing(base, slot, added) + base.settings.turnaround_minutes <= launch(base, next)))
    prove is_full(base, fuller, next, pairing.battery)
      == (is_full(base, slots, next, pairing.battery)
        and (next <= slot
          or pairing.battery != added.battery
          or recharged(base, slot, added) <= launch(base, next)))
  }
}

proof fn fitting_adds(base: Base, slots: [Pairing?], slot: Int, added: Pairing, end: Int) {
  require 0 <= slot < slots.size, not flies(base, slots, slot), 0 <= end <= slots.size
  require fits(base, slots, slot, added)
  decreases end
  claim adds_before(base, slots, slot, added, end)

  if end > 0 {
    fitting_adds(base, slots, slot, added, end - 1)
    adding_decides_next(base, slots, slot, added, end - 1)
  }
}

// So the day needn't be played through again to try a flight in it.
pub proof fn adds_if_it_fits(base: Base, slots: [Pairing?], slot: Int, added: Pairing) {
  require 0 <= slot < slots.size, not flies(base, slots, slot)
  claim could_add(base, slots, slot, added) == fits(base, slots, slot, added)

  if fits(base, slots, slot, added) { fitting_adds(base, slots, slot, added, slots.size) }
  if could_add(base, slots, slot, added) {
    prove every later in 0..slots.size { spares_slot(base, slots, slot, added, later) } by {
      adding_decides_next(base, slots, slot, added, later)
    }
  }
}

pub proof fn a_later_minute_will_do(
  base: Base,
  slots: [Pairing?],
  parcel: ParcelId,
  minute: Int,
  later: Int,
) {
  about could_deliver_by(base, slots, parcel, minute), could_deliver_by(base, slots, parcel, later)
  claim if could_deliver_by(base, slots, parcel, minute) and minute <= later {
    could_deliver_by(base, slots, parcel, later)
  }
}

pub proof fn adding_opens_nothing(
  base: Base,
  slots: [Pairing?],
  slot: Int,
  added: Pairing,
  other: Int,
  pairing: Pairing,
) {
  require 0 <= slot < slots.size, slots[slot] is none, could_add(base, slots, slot, added)
  require 0 <= other < slots.size, slots[other] is none, other != slot
  require could_add(base, slots.with_item_at(slot, added), other, pairing)
  claim could_add(base, slots, other, pairing)

  fuller = slots.with_item_at(slot, added)
  adds_if_it_fits(base, fuller, other, pairing)
  prove could_fly(base, slots, other, pairing)
  prove every later in 0..slots.size { spares_slot(base, slots, other, pairing, later) } by {
    adding_wears(base, slots, slot, added, later, pairing.battery)
  }
}

// Each flight in `fewer` is one that flies in `slots`.
spec fn is_flying_part(base: Base, slots: [Pairing?], fewer: [Pairing?]) -> Bool {
  fewer.size == slots.size and every slot in 0..slots.size {
    fewer[slot] is none or (fewer[slot] == slots[slot] and flies(base, slots, slot))
  }
}

proof fn fewer_wear_less(
  base: Base,
  slots: [Pairing?],
  fewer: [Pairing?],
  end: Int,
  id: BatteryId,
) {
  require is_flying_part(base, slots, fewer), 0 <= end <= slots.size
  decreases end
  claim capacity_at(base, fewer, end, id) >= capacity_at(base, slots, end, id)

  if end > 0 { fewer_wear_less(base, slots, fewer, end - 1, id) }
}

pub proof fn fewer_still_fly(base: Base, slots: [Pairing?], fewer: [Pairing?]) {
  require is_flying_part(base, slots, fewer)
  claim every slot in 0..slots.size { fewer[slot] is none or flies(base, fewer, slot) } by {
    if fewer[slot] is some(pairing) { fewer_wear_less(base, slots, fewer, slot, pairing.battery) }
  }
}
