// The code searches among the ready urgent flights. These lemmas show that it misses no way.
part of way_search

// It has just the urgent flights that are ready.
spec fn is_firm(base: Base, plan: Plan, firm: Plan) -> Bool {
  firm.slots.size == plan.slots.size and every slot in 0..plan.slots.size {
    is_kept =
      plan.slots[slot] is some(it) and is_urgent(base, it.parcel) and flies(base, plan.slots, slot)
    firm.slots[slot] == if is_kept { plan.slots[slot] } else { none }
  }
}

proof fn way_fits(base: Base, plan: Plan, firm: Plan, flights: [Flight], slot: Int, way: Pairing) {
  require is_firm(base, plan, firm), is_forecast(base, firm, flights)
  require is_stranded(base, plan, way.parcel), is_way(base, plan, slot, way)
  claim fits_among(base, flights, slot, way)

  alone = other_urgent(base, plan, way.parcel).with_item_at(slot, way)
  readiness.fewer_still_fly(base, plan.slots, firm.slots)
  readiness.fewer_still_fly(base, alone, firm.slots.with_item_at(slot, way))
  openings.fitting_agrees(base, firm, flights, slot, way)
}

// A way leaves the ready urgent flights ready, so it fits among them alone.
proof fn every_way_fits(base: Base, plan: Plan, firm: Plan, flights: [Flight], parcel: ParcelId) {
  require is_firm(base, plan, firm), is_forecast(base, firm, flights)
  require is_stranded(base, plan, parcel)
  claim every slot: Int {
    every way: Pairing {
      if way.parcel == parcel and is_way(base, plan, slot, way) {
        fits_among(base, flights, slot, way)
      }
    }
  } by {
    if way.parcel == parcel and is_way(base, plan, slot, way) {
      way_fits(base, plan, firm, flights, slot, way)
    }
  }
}

// So a slot can be passed over if even the quickest aircraft would be too late from it.
proof fn none_is_quicker(base: Base, flights: [Flight], parcel: ParcelId, quickest: Int) {
  require base.parcels.get(parcel) is some(load) and base.least_minutes_out(load) == quickest
  claim every slot: Int {
    every way: Pairing {
      if way.parcel == parcel and fits_among(base, flights, slot, way) {
        base.settings.launch_time(slot) + quickest <= delivery(base, slot, way)
      }
    }
  }
}

pub spec fn delivers_before(base: Base, slot: Int, pairing: Pairing, to_beat: Int?) -> Bool {
  minute = to_beat else return true
  delivery(base, slot, pairing) < minute
}
