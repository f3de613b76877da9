// A ready flight has waited for the landings that are recorded.
part of day

proof fn wear_only_grows(base: Base, slots: [Pairing?], slot: Int, id: BatteryId) {
  decreases max(slot, 0)
  claim readiness.capacity_at(base, slots, slot, id) <= capacity_left(base, id)

  if slot > 0 { wear_only_grows(base, slots, slot - 1, id) }
}

proof fn charges_enough(base: Base, earlier: Launch, minute: Int) {
  require real_recharge(base, earlier) <= minute
  claim if earlier.landing is some(landed) {
    on_charger = minute - landed.at - base.settings.cooling_minutes
    on_charger >= 0
      and on_charger * base.settings.charger_power * 100
        >= earlier.capacity * (100 - landed.charge) * 60
  }
}

// A battery that hasn't flown since it was read still holds what it did then.
proof fn holds_as_when_read(base: Base, id: BatteryId, reading: Reading) {
  require is_unflown_since(base, id, reading)
  claim readiness.capacity_when_read(base, id, reading) == capacity_left(base, id)
}

proof fn fills_enough(base: Base, capacity: Int, charge: Percent, minutes: Int) {
  require capacity >= 0
  require readiness.time_to_charge(base, capacity - capacity * charge / 100) <= minutes
  claim minutes * base.settings.charger_power * 100 >= capacity * (100 - charge) * 60
}

proof fn refilled_makes_up_reading(base: Base, id: BatteryId, minute: Int) {
  require is_refilled(base, id, minute)
  claim has_made_up_reading(base, id, minute)

  if latest_reading(base, id) is some(reading) and is_unflown_since(base, id, reading) {
    holds_as_when_read(base, id, reading)
    capacity = capacity_left(base, id)
    prove every it in base.launches {
      on_charger = minute - real_landing(base, it) - base.settings.cooling_minutes
      it.pairing.battery != id
        or on_charger * base.settings.charger_power * 100 >= capacity * (100 - reading.charge) * 60
    } by {
      if it.pairing.battery == id {
        cooled = real_landing(base, it) + base.settings.cooling_minutes
        fills_enough(base, capacity, reading.charge, minute - cooled)
      }
    }
  }
}

proof fn ready_has_waited(base: Base, slots: [Pairing?], slot: Int, pairing: Pairing) {
  require flies(base, slots, slot), slots[slot] == pairing
  require every it in base.launches {
    it.pairing.battery != pairing.battery or it.landing is not none
  }

  spec minute = readiness.launch(base, slot)
  claim now_of(base) <= minute
  claim is_above_reserve(base, capacity_left(base, pairing.battery), energy_of(base, pairing))
  claim has_made_up_reading(base, pairing.battery, minute)
  claim every earlier in base.launches {
    if earlier.landing is not none { is_done_with(base, earlier, pairing, minute) }
  } by {
    prove readiness.is_turned_around(base, pairing.aircraft, minute)
    if earlier.pairing.battery == pairing.battery and not safety.is_read_since(base, earlier) {
      charges_enough(base, earlier, minute)
    }
  }

  wear_only_grows(base, slots, slot, pairing.battery)
  refilled_makes_up_reading(base, pairing.battery, minute)
}
