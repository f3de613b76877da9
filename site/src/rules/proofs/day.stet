// A ready flight has waited for the landings that are recorded.
part of day

proof fn wear_only_grows(base: Base, slots: [Pairing?], slot: Int, id: BatteryId) {
  decreases max(slot, 0)
  claim readiness.capacity_at(base, slots, slot, id) <= capacity_left(base, id)

  if slot > 0 { wear_only_grows(base, slots, slot - 1, id) }
}

proof fn charges_enough(base: Base, earlier: Launch, minute: Int) {
  require real_recharge(base, earlier) <= minute
  claim if earlier.landing is some(landed) {
    on_charger = minute - landed.at - base.settings.cooling_minutes
    on_charger >= 0
      and on_charger * base.settings.charger_power * 100
        >= earlier.capacity * (100 - landed.charge) * 60
  }
}

proof fn ready_has_waited(base: Base, slots: [Pairing?], slot: Int, pairing: Pairing) {
  require flies(base, slots, slot), slots[slot] == pairing

  spec minute = readiness.launch(base, slot)
  claim now_of(base) <= minute
  claim is_above_reserve(base, capacity_left(base, pairing.battery), energy_of(base, pairing))
  claim every earlier in base.launches {
    if earlier.landing is not none { is_done_with(base, earlier, pairing, minute) }
  } by {
    prove readiness.is_turned_around(base, pairing.aircraft, minute)
    if earlier.pairing.battery == pairing.battery { charges_enough(base, earlier, minute) }
  }

  wear_only_grows(base, slots, slot, pairing.battery)
}
