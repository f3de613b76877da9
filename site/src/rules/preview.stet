// What would happen to the morning if a slot were given a pairing.
import ./base { Base }
import ./clashes { Clash, clashes }
import ./forecast { Flight, assess, flight_in, forecast, is_on_ready_flight }
import ./openings { best_opening }
import ./parcel { ParcelId }
import ./plan { Pairing, Plan }
import ./setbacks { Setback, is_set_back, is_true_setback, setbacks }

pub data Preview {
  flight: Flight,
  clashes: List<Clash>,
  newly_held: List<Flight>,
  displaced: ParcelId?,
}

pub fn preview(base: Base, plan: Plan, slot: Int, pairing: Pairing) -> Preview {
  before = forecast(base, plan)
  changed = plan.filling(slot, pairing)
  after = forecast(base, changed)
  occupant = plan.slots[slot]?.parcel
  Preview {
    flight: flight_in(after, slot) else panic("the slot has just been filled"),
    clashes: clashes(base, changed, after).filter(clash => clash.slot == slot),
    displaced: if occupant == pairing.parcel { none } else { occupant },
    newly_held: after.filter(other => {
      other.slot != slot
        and not other.is_ready()
        and is_on_ready_flight(before, other.pairing.parcel)
    }),
  }
}

pub fn Preview.is_aircraft_needed_later(self) -> Bool {
  @newly_held.any(held => held.pairing.aircraft == @flight.pairing.aircraft)
}

pub fn Preview.is_battery_needed_later(self) -> Bool {
  not @clashes.is_empty()
    or @newly_held.any(held => held.pairing.battery == @flight.pairing.battery)
}

// What the choice would cost other urgent parcels. It's too slow to be part of every preview.
pub fn setbacks_for_others(base: Base, plan: Plan, slot: Int, pairing: Pairing) -> List<Setback> {
  spec saved = plan.filling(slot, pairing)
  claim every it in result {
    it.parcel != pairing.parcel and is_true_setback(base, plan, saved, it)
  }

  claim every parcel: ParcelId {
    if parcel != pairing.parcel and is_set_back(base, plan, saved, parcel) {
      any it in result { it.parcel == parcel }
    }
  }

  setbacks(base, plan, plan.filling(slot, pairing)).filter(it => it.parcel != pairing.parcel)
}

// A pairing for the dispatcher to start from. If none would go smoothly, it's one that has the
// fewest holds. There's none if the base has no aircraft or no batteries.
pub fn first_choice(base: Base, plan: Plan, slot: Int, parcel: ParcelId) -> Pairing? {
  others = forecast(base, plan.without(pairing => plan.slots[slot] == pairing))
  if best_opening(base, others, slot, parcel) is some(flight) { return flight.pairing }

  pairings = base.aircraft.keys().flat_map(aircraft => {
    base.batteries.map((battery, _) => Pairing { parcel, aircraft, battery })
  })

  pairings.min_by(pairing => assess(base, others, slot, pairing).holds.size)
}
