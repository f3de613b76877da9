// A base and its plan together, which is all that the page saves. What can be done to a day is in
// day/, with a file for each subject.
import json { Json }
import ./aircraft { Aircraft, AircraftId }
import ./base { Base, Settings }
import ./battery { Battery, BatteryId, Percent, Reading }
import ./charging
import ./clock
import ./forecast { assess, flight_in, forecast, launched_flights }
import ./launches { Landing, Launch }
import ./parcel { Parcel, ParcelId }
import ./plan { Pairing, Plan, SlotCount }
import ./readiness {
  delivery, energy_of, flies, has_left, is_above_reserve, is_refilled, is_unflown_since,
  capacity_left, latest_reading, now_of, real_landing, real_recharge,
}
import ./safety { fills_no_closed_slot, has_made_up_reading, is_done_with, is_over_by }

part day/edits, day/launching, day/next_day, day/readings, day/saving, proofs/day

pub data Day { base: Base, plan: Plan }
  where plan.slots.all(filled => filled.map(pairing => has_parts(base, pairing)) else true),
    base.launches.all(launched => is_in_place(base, plan, launched))

// A launched flight keeps its parts, and has its slot and its parcel to itself.
fn is_in_place(base: Base, plan: Plan, launched: Launch) -> Bool {
  (slot, parcel) = (launched.slot, launched.pairing.parcel)

  has_parts(base, launched.pairing)
    and slot < plan.slots.size
    and plan.slots[slot] is none
    and plan.slot_of(parcel) is none
    and base.launches.count(it => it.slot == slot or it.pairing.parcel == parcel) == 1
    and launched.launches_at == base.settings.launch_time(slot)
    and launched.last_recorded_at() <= base.now()
}

pub fn has_parts(base: Base, pairing: Pairing) -> Bool {
  base.parcels.has(pairing.parcel)
    and base.aircraft.has(pairing.aircraft)
    and base.batteries.has(pairing.battery)
}

// Why a change to the day isn't made.
pub type Refusal =
  | closed_slot(slot: Int)
  | before_record(minute: Int)
  | not_ready
  | not_landed(Launch)
  | not_in_air
  | not_after_launch(minute: Int)
  | no_landing
  | launched_again(Launch)
  | has_flown(Launch)
  | still_in_air(Launch)
  | slot_times_fixed
  | too_few_slots(needed: Int)
