// What the loops know of the ways that they have tried.
part of last_resort

// It has all that `last_resort` claims of its answer.
spec fn could_be_offered(base: Base, plan: Plan, parcel: ParcelId, found: Costly) -> Bool {
  resort = found.resort

  resort.pairing.parcel == parcel
    and (resort.slot, resort.pairing) == (found.way.slot, found.way.pairing)
    and has_own_figures(base, found.way)
    and would_help(base, plan, resort.slot, resort.pairing)
    and is_sound(base, plan, resort)
    and sends_back_no_more(base, plan, resort)
    and is_most_prompt(base, plan, parcel, resort)
}

spec fn is_most_prompt(base: Base, plan: Plan, parcel: ParcelId, resort: LastResort) -> Bool {
  every slot: Int {
    every way: Pairing {
      if way.parcel == parcel
          and is_way(base, plan, slot, way)
          and would_help(base, plan, slot, way) {
        is_as_prompt(base, plan, resort, slot, way)
      }
    }
  }
}

spec fn has_no_way_in(base: Base, plan: Plan, slot: Int, parcel: ParcelId) -> Bool {
  every way: Pairing {
    not (way.parcel == parcel
      and is_way(base, plan, slot, way)
      and would_help(base, plan, slot, way))
  }
}
