// A base and its plan together, which is all that the page saves.
import json { Json }
import ./aircraft { Aircraft, AircraftId }
import ./base { Base }
import ./battery { Battery, BatteryId }
import ./forecast { forecast, is_on_ready_flight }
import ./parcel { Parcel, ParcelId }
import ./plan { Pairing, Plan }
import ./safety { is_over_by }

pub data Day is Json { base: Base, plan: Plan }
  where plan.slots.all(filled => filled.map(pairing => has_parts(base, pairing)) else true)

pub fn has_parts(base: Base, pairing: Pairing) -> Bool {
  base.parcels.has(pairing.parcel)
    and base.aircraft.has(pairing.aircraft)
    and base.batteries.has(pairing.battery)
}

fn next_id(used: [Int]) -> Int { (used.max() else 0) + 1 }

// With no id, each of these three adds a new one.
pub fn Day.save_parcel(edit self, id: ParcelId?, parcel: Parcel) {
  unused = ParcelId(next_id(@base.parcels.map((used, _) => Int(used))))
  @base.parcels[id else unused] = parcel
}

pub fn Day.save_aircraft(edit self, id: AircraftId?, aircraft: Aircraft) {
  unused = AircraftId(next_id(@base.aircraft.map((used, _) => Int(used))))
  @base.aircraft[id else unused] = aircraft
}

pub fn Day.save_battery(edit self, id: BatteryId?, battery: Battery) {
  unused = BatteryId(next_id(@base.batteries.map((used, _) => Int(used))))
  @base.batteries[id else unused] = battery
}

pub fn Day.take_off_board(edit self, id: ParcelId) {
  @plan = @plan.without(pairing => pairing.parcel == id)
}

pub fn Day.remove_parcel(edit self, id: ParcelId) {
  @take_off_board(id)
  @base.parcels.retain((other, _) => other != id)
}

pub fn Day.remove_aircraft(edit self, id: AircraftId) {
  @plan = @plan.without(pairing => pairing.aircraft == id)
  @base.aircraft.retain((other, _) => other != id)
}

pub fn Day.remove_battery(edit self, id: BatteryId) {
  @plan = @plan.without(pairing => pairing.battery == id)
  @base.batteries.retain((other, _) => other != id)
}

// Parcels on ready flights are taken as delivered, and the rest wait for the new day. By then
// they're packed, and the batteries have charged overnight.
pub fn Day.start_next(edit self) {
  // The new day forgets the old one's flights, so all that's in service has to be done with them.
  claim every flight in forecast(old @base, old @plan) {
    if flight.is_ready() {
      is_over_by(@base, flight, @base.settings.first_launch + 24 * 60)
    }
  }

  flights = forecast(@base, @plan)
  @empty_slots()
  @base.parcels.retain((id, _) => not is_on_ready_flight(flights, id))
  for _, edit parcel in @base.parcels { parcel.packed_at = none }
  for _, edit battery in @base.batteries { battery.opening_charge = 100 }
}

pub fn Day.empty_slots(edit self) { @plan = @plan.without(_ => true) }
