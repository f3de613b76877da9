// Changes to the settings, the slots, the parcels, the aircraft and the batteries.
part of day

pub fn Day.change_settings(edit self, settings: Settings, slot_count: SlotCount) {
  moves_slots = settings.first_launch != @base.settings.first_launch
    or settings.slot_minutes != @base.settings.slot_minutes
  if moves_slots and not @base.launches.is_empty() { fail Refusal.slot_times_fixed }
  last_launched = @base.launches.map(it => Int(it.slot)).max() else 0
  needed = max(last_launched, @plan.slots.find_last_where(filled => filled is not none) else 0) + 1
  if slot_count < needed { fail Refusal.too_few_slots(needed) }
  @plan = @plan.resized(slot_count) else panic("no filled slot is cut off")
  @base.settings = settings
}

pub fn Day.fill_slot(edit self, slot: Int, pairing: Pairing) {
  claim fills_no_closed_slot(@base, old @plan, @plan)

  if not @base.is_open(slot) { fail Refusal.closed_slot(slot) }
  @plan = @plan.filling(slot, pairing)
}

// A flight that's in the other slot trades places with it.
pub fn Day.move_flight(edit self, from: Int, to: Int) {
  claim fills_no_closed_slot(@base, old @plan, @plan)

  if from == to { return }
  if not @base.is_open(to) { fail Refusal.closed_slot(to) }
  if @plan.slots[to] is not none and not @base.is_open(from) { fail Refusal.closed_slot(from) }
  @plan = @plan.exchanging(from, to)
}

pub fn Day.take_off_board(edit self, id: ParcelId) {
  @plan = @plan.without(pairing => pairing.parcel == id)
}

pub fn Day.empty_slots(edit self) { @plan = @plan.without(_ => true) }

// With no id, each of these three adds a new one.
pub fn Day.save_parcel(edit self, id: ParcelId?, parcel: Parcel) {
  unused = ParcelId(next_id(@base.parcels.map((used, _) => Int(used))))
  @base.parcels[id else unused] = parcel
}

pub fn Day.save_aircraft(edit self, id: AircraftId?, aircraft: Aircraft) {
  unused = AircraftId(next_id(@base.aircraft.map((used, _) => Int(used))))
  @base.aircraft[id else unused] = aircraft
}

pub fn Day.save_battery(edit self, id: BatteryId?, battery: Battery) {
  unused = BatteryId(next_id(@base.batteries.map((used, _) => Int(used))))
  @base.batteries[id else unused] = battery
}

fn next_id(used: [Int]) -> Int { (used.max() else 0) + 1 }

pub fn Day.remove_parcel(edit self, id: ParcelId) {
  refuse_if_flown(@base, pairing => pairing.parcel == id)
  @take_off_board(id)
  @base.parcels.retain((other, _) => other != id)
}

pub fn Day.remove_aircraft(edit self, id: AircraftId) {
  refuse_if_flown(@base, pairing => pairing.aircraft == id)
  @plan = @plan.without(pairing => pairing.aircraft == id)
  @base.aircraft.retain((other, _) => other != id)
}

pub fn Day.remove_battery(edit self, id: BatteryId) {
  refuse_if_flown(@base, pairing => pairing.battery == id)
  @plan = @plan.without(pairing => pairing.battery == id)
  @base.batteries.retain((other, _) => other != id)
  @base.readings.retain((other, _) => other != id)
}

fn refuse_if_flown(base: Base, matches: fn(Pairing) -> Bool) {
  if base.launches.first_where(it => matches(it.pairing)) is some(launched) {
    fail Refusal.has_flown(launched)
  }
}
