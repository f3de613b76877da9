// The checks that protect urgent parcels, and which of them each kind of change has to pass.
//
//                                       Urgent    Routine   Routine    Routine
//                                       swap      swap      estimate   filling
//   It's the routine parcels' turn      -         yes       yes        yes
//   No ready flight is held, and no
//     urgent flight is later            yes       yes       (1)        (1)
//   No soonest delivery is later        yes       yes       yes        yes
//   The line-up is no later             (2)       yes       yes        yes
//   No urgent flight is handed
//     anything overdue                  -         yes       (1)        (1)
//   Each fallback is still there        -         yes       yes        yes
//   No new urgent offer comes up        -         yes       (3)        yes
//
// (1) An opening adds a flight and changes no other, so it passes these by itself.
// (2) Urgent parcels may compete with each other, so this is checked only if the swap gives a
//     routine parcel a new flight.
// (3) Searching for offers is too slow to do for every waiting parcel at every change. So filling
//     can leave a parcel waiting that says "Could arrive by".
//
// A check that takes `needs` is asked only on the routine parcels' turn, since that's the only time
// that `routine_turn` gives any. An urgent parcel's opening has no check, since those choose first.
// A last resort may set urgent parcels back, and ways.stet says what it promises.
import ./base { Base }
import ./forecast { Flight, flight_in, forecast }
import ./harm { is_harmless }
import ./harm_checks { does_no_harm, keeps_urgent_chances, launches_new_routine_flight }
import ./line_up { keeps_line_up, line_up }
import ./overdue { can_fall_back, gives_urgent_nothing_overdue, keeps_urgent_off_overdue }
import ./plan { Plan }
import ./urgent_needs { UrgentNeeds, first_with_offer }
import ./yielding { puts_line_up_first, yields_to_urgent }

pub fn passes_as_urgent_swap(base: Base, plan: Plan, changed: Plan) -> Bool {
  claim result == (is_harmless(base, plan, changed) and puts_line_up_first(base, plan, changed))

  if not does_no_harm(base, plan, changed) { return false }
  not launches_new_routine_flight(base, plan, changed)
    or keeps_line_up(base, forecast(base, line_up(base, plan)), changed)
}

pub fn passes_as_routine_swap(base: Base, plan: Plan, needs: UrgentNeeds, changed: Plan) -> Bool {
  claim if result {
    is_harmless(base, plan, changed) and gives_urgent_nothing_overdue(base, plan, changed)
  }

  claim if result and needs.are_those_of(base, plan) { yields_to_urgent(base, plan, changed) }

  keeps_urgent_off_overdue(base, plan, changed)
    and does_no_harm(base, plan, changed)
    and keeps_fallbacks_and_line_up(base, needs, changed)
    and brings_up_no_offer(base, needs, changed)
}

pub fn passes_as_estimate(base: Base, plan: Plan, needs: UrgentNeeds, opening: Flight) -> Bool {
  // An urgent parcel is lined up for this slot, so there's no need to run the slow checks.
  if flight_in(needs.lined_up, opening.slot)?.is_urgent == true { return false }
  fuller = plan.filling(opening.slot, opening.pairing)
  keeps_urgent_chances(base, plan, fuller) and keeps_fallbacks_and_line_up(base, needs, fuller)
}

// `plan` has the parcels that have been added so far, and `needs` are from before any were.
pub fn passes_as_filling(base: Base, plan: Plan, needs: UrgentNeeds, opening: Flight) -> Bool {
  proved require passes_as_estimate(base, plan, needs, opening)
  claim every first: Plan {
    if result and needs.are_those_of(base, first) {
      yields_to_urgent(base, first, plan.filling(opening.slot, opening.pairing))
    }
  }

  brings_up_no_offer(base, needs, plan.filling(opening.slot, opening.pairing))
}

fn keeps_fallbacks_and_line_up(base: Base, needs: UrgentNeeds, changed: Plan) -> Bool {
  needs.fallbacks.all(it => can_fall_back(base, changed, it))
    and keeps_line_up(base, needs.lined_up, changed)
}

// A new offer could take what another urgent parcel needs, which matters only if one could go.
fn brings_up_no_offer(base: Base, needs: UrgentNeeds, changed: Plan) -> Bool {
  not needs.has_opening or first_with_offer(base, changed) is none
}
