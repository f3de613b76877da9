// What a last resort promises: the ways in which a held or waiting urgent parcel could fly, and
// what taking one may do to the other flights. None of this runs: the last resorts are proved to
// meet it.
import ./base { Base }
import ./harm { is_stranded }
import ./last_resort { LastResort }
import ./line_up { line_up, lines_up_as_soon }
import ./making_room { without_released }
import ./parcel { ParcelId }
import ./plan { Pairing, Plan }
import ./readiness { could_deliver_by, delivery, flies, is_ready, is_urgent, is_waiting }
import ./setbacks { is_set_back }

// The parcel is urgent. It's held, or else it's waiting, and no empty slot would deliver it as soon
// as this slot and pairing.
pub spec fn would_help(base: Base, plan: Plan, slot: Int, way: Pairing) -> Bool {
  opaque

  is_stranded(base, plan, way.parcel)
    and not (is_waiting(plan.slots, way.parcel)
      and could_deliver_by(base, plan.slots, way.parcel, delivery(base, slot, way)))
}

// No other urgent parcel has the slot. With every routine flight that hasn't left off the board,
// the pairing would fly there, and so would each urgent flight that's ready now.
pub spec fn is_way(base: Base, plan: Plan, slot: Int, pairing: Pairing) -> Bool {
  opaque

  if not 0 <= slot < plan.slots.size { return false }
  if is_other_urgent(base, plan.slots[slot], pairing.parcel) { return false }
  alone = other_urgent(base, plan, pairing.parcel).with_item_at(slot, pairing)

  flies(base, alone, slot) and every other in 0..plan.slots.size {
    if is_other_urgent(base, plan.slots[other], pairing.parcel) and flies(base, plan.slots, other) {
      flies(base, alone, other)
    }
  }
}

pub spec fn other_urgent(base: Base, plan: Plan, parcel: ParcelId) -> [Pairing?] {
  plan.slots.map(filled => if is_other_urgent(base, filled, parcel) { filled } else { none })
}

pub spec fn is_other_urgent(base: Base, filled: Pairing?, parcel: ParcelId) -> Bool {
  filled is some(pairing) and pairing.parcel != parcel and is_urgent(base, pairing.parcel)
}

// It's on time, or else this way is late too, and no sooner.
pub spec fn is_as_prompt(
  base: Base,
  plan: Plan,
  resort: LastResort,
  slot: Int,
  way: Pairing,
) -> Bool {
  is_on_time(base, plan, resort.slot, resort.pairing)
    or (not is_on_time(base, plan, slot, way)
      and delivery(base, resort.slot, resort.pairing) <= delivery(base, slot, way))
}

// The parcel would leave and arrive no later than planned.
pub spec fn is_on_time(base: Base, plan: Plan, slot: Int, pairing: Pairing) -> Bool {
  any planned in 0..plan.slots.size {
    plan.slots[planned] is some(was)
      and was.parcel == pairing.parcel
      and slot <= planned
      and delivery(base, slot, pairing) <= delivery(base, planned, was)
  }
}

// The parcel is in its new slot alone, those that go back are in none, and the rest haven't moved.
pub spec fn leads_to(resort: LastResort, plan: Plan, after: Plan) -> Bool {
  0 <= resort.slot < plan.slots.size
    and after.slots.size == plan.slots.size
    and every slot in 0..plan.slots.size {
      is_vacated = plan.slots[slot] is some(was)
        and (was.parcel == resort.pairing.parcel or resort.sent_back.has(was.parcel))
      after.slots[slot]
        == if slot == resort.slot {
          some(resort.pairing)
        } else if is_vacated {
          none
        } else {
          plan.slots[slot]
        }
    }
}

// It makes the parcel ready, at no cost to other flights but the routine ones that go back.
pub spec fn is_sound(base: Base, plan: Plan, resort: LastResort) -> Bool {
  opaque

  after = resort.applied_to(plan)
  are_routine_flights(base, plan, resort.sent_back)
    and clears_the_way(base, plan, resort, after)
    and puts_urgent_first(base, plan, after)
}

// A flight that goes back can release a held routine one, which may then take what an urgent
// parcel needs. That's allowed only if they do as well as before, or as well as without it.
spec fn puts_urgent_first(base: Base, plan: Plan, after: Plan) -> Bool {
  opaque

  not releases_routine(base, plan, after)
    or costs_urgent_nothing(base, plan, after)
    or costs_urgent_nothing(base, without_released(base, plan, after), after)
}

pub spec fn costs_urgent_nothing(base: Base, plan: Plan, after: Plan) -> Bool {
  opaque

  lines_up_as_soon(base, line_up(base, plan), after)
    and every id: ParcelId { not is_set_back(base, plan, after, id) }
}

// No flight that goes back could have stayed.
pub spec fn sends_back_no_more(base: Base, plan: Plan, resort: LastResort) -> Bool {
  opaque

  every id in resort.sent_back { not is_sound(base, plan, resort.keeping(id)) }
}

// The parcel flies. Each other flight either goes back, or stays as it is and isn't newly held.
pub spec fn clears_the_way(base: Base, plan: Plan, resort: LastResort, after: Plan) -> Bool {
  opaque

  flies(base, after.slots, resort.slot) and every slot in 0..plan.slots.size {
    if plan.slots[slot] is some(was) and was.parcel != resort.pairing.parcel {
      resort.sent_back.has(was.parcel)
        or (after.slots[slot] == was
          and (flies(base, after.slots, slot) or not flies(base, plan.slots, slot)))
    }
  }
}

pub spec fn are_routine_flights(base: Base, plan: Plan, parcels: [ParcelId]) -> Bool {
  every id in parcels { not is_urgent(base, id) and not is_waiting(plan.slots, id) }
}

// Some routine parcel is ready that wasn't.
pub spec fn releases_routine(base: Base, plan: Plan, after: Plan) -> Bool {
  opaque

  any id: ParcelId {
    not is_urgent(base, id)
      and is_ready(base, after.slots, id)
      and not is_ready(base, plan.slots, id)
  }
}
