// Ending one day and starting the next.
part of day

// Parcels that were launched are taken as delivered, and the rest wait for the new day. By then
// the batteries have charged overnight, and a parcel is packed unless that's still to come.
// Stragglers are taken out of service.
pub fn Day.start_next(edit self) {
  // The new day forgets the old one's flights, so all that's in service has to be done with them.
  claim every flight in old @base.launches {
    if succeeds {
      is_over_by(old @base, flight, @base, @base.settings.first_launch + 24 * 60)
    }
  }

  claim every id, _ in old @base.batteries {
    if succeeds and @base.batteries.get(id)?.is_in_service == true {
      is_refilled(old @base, id, @base.settings.first_launch + 24 * 60)
    }
  }

  // No parcel can leave on the new day before the moment at which it was to be packed.
  claim every id, was in old @base.parcels {
    if succeeds and @base.parcels.get(id) is some(kept) and was.packed_at is some(minute) {
      minute <= max(kept.packed_at else 0, @base.settings.first_launch) + 24 * 60
    }
  }

  claim if succeeds { @base.readings.is_empty() }
  claim succeeds == every it in old @base.launches { it.landing is not none }
  claim every id, _ in old @base.parcels {
    if succeeds { @base.parcels.has(id) == not has_left(old @base, id) }
  }

  @refuse_if_in_air()
  late = stragglers(@base)
  @empty_slots()
  flown = replace(edit @base.launches, [])
  @base.moved_now = none
  @base.readings.clear()
  @base.parcels.retain((id, _) => not flown.any(it => it.pairing.parcel == id))
  dawn = clock.a_day_after(@base.settings.first_launch)
  for _, edit parcel in @base.parcels {
    minute = parcel.packed_by()
    parcel.packed_at = if minute > dawn { minute - clock.minutes_in_day } else { none }
  }

  for _, edit battery in @base.batteries { battery.opening_charge = 100 }
  withdraw(edit @base, late)
}

// The page can't forget a flight until it has landed.
pub fn Day.refuse_if_in_air(self) {
  if @base.launches.first_where(it => it.is_in_air()) is some(away) {
    fail Refusal.still_in_air(away)
  }
}

// What will still be flying, cooling, charging or turning around at the next day's first launch.
pub data Stragglers { batteries: List<BatteryId>, aircraft: List<AircraftId> }

pub fn stragglers(base: Base) -> Stragglers {
  spec next_launch = base.settings.first_launch + 24 * 60
  claim every id, _ in base.batteries {
    result.batteries.has(id) != is_refilled(base, id, next_launch)
  }

  claim every flight in base.launches {
    if has_parts(base, flight.pairing)
        and real_landing(base, flight) + base.settings.turnaround_minutes > next_launch {
      result.aircraft.has(flight.pairing.aircraft)
    }
  }

  dawn = clock.a_day_after(base.settings.first_launch)
  flown = launched_flights(base)
  batteries = base.batteries.keys().filter(id => charging.full_at(base, id) > dawn)
  latest_landing = dawn - base.settings.turnaround_minutes
  aircraft = base.aircraft.keys().filter(id => {
    flown.any(it => it.pairing.aircraft == id and it.lands_at > latest_landing)
  })

  Stragglers { batteries, aircraft }
}

fn withdraw(edit base: Base, late: Stragglers) {
  claim base.settings == old base.settings and base.parcels == old base.parcels
  claim base.readings == old base.readings
  claim every id in late.batteries { base.batteries.get(id)?.is_in_service != true }
  claim every id in late.aircraft { base.aircraft.get(id)?.is_in_service != true }

  for id in late.batteries { base.batteries[id].is_in_service = false }
  for id in late.aircraft { base.aircraft[id].is_in_service = false }
}
