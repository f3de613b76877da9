// What the loops know of the ways that they have tried.
part of last_resort

spec fn lateness_of(base: Base, planned: Flight?, slot: Int, pairing: Pairing) -> Int {
  minute = delivery(base, slot, pairing)
  if planned is some(was) and slot <= was.slot and minute <= was.delivers_at { 0 } else { minute }
}

spec fn is_least(base: Base, plan: Plan, parcel: ParcelId, planned: Flight?, least: Int) -> Bool {
  every slot: Int {
    every way: Pairing {
      if way.parcel == parcel
          and is_way(base, plan, slot, way)
          and would_help(base, plan, slot, way) {
        least <= lateness_of(base, planned, slot, way)
      }
    }
  }
}

spec fn has_no_way_in(base: Base, plan: Plan, slot: Int, parcel: ParcelId) -> Bool {
  every way: Pairing {
    not (way.parcel == parcel
      and is_way(base, plan, slot, way)
      and would_help(base, plan, slot, way))
  }
}
