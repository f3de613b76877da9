// Recording the charge that's been read off a battery.
part of day

pub fn Day.record_reading(edit self, id: BatteryId, charge: Percent) {
  require @base.batteries.has(id)
  claim succeeds
    == every it in old @base.launches { it.pairing.battery != id or it.landing is not none }
  claim if fails { identical(self, old self) }

  // It's the one that counts from now on.
  claim if succeeds {
    latest_reading(@base, id) is some(reading)
      and (reading.at, reading.charge) == (now_of(old @base), charge)
      and is_unflown_since(@base, id, reading)
  }

  // Nothing else changes, so no battery's wear does, nor any launched flight's record.
  claim identical(self, Day { ..old self, base: Base { ..old @base, readings: @base.readings } })
  claim every other: BatteryId {
    capacity_left(@base, other) == capacity_left(old @base, other)
      and (other == id or @base.readings.get(other) == old @base.readings.get(other))
  }

  @refuse_if_away(id)
  now = @base.now()
  edit readings = @base.readings.get_or_insert(id, [])

  // There are later ones if Now has been set back.
  readings.retain(it => it.at < now)
  readings.push(Reading { at: now, charge })
}

// A battery can't be read until it has landed.
pub fn Day.refuse_if_away(self, id: BatteryId) {
  if @base.launches.first_where(it => it.is_in_air() and it.pairing.battery == id) is some(away) {
    fail Refusal.still_in_air(away)
  }
}
