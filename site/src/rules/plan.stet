// What the dispatcher has put in each launch slot, whether or not it can fly.
import json { Json }
import ./aircraft { AircraftId }
import ./battery { BatteryId }
import ./parcel { ParcelId }

pub const max_slots = 60
pub type SlotCount = Int where 1 <= it <= max_slots, "Enter 1 to 60."

pub data Pairing is Json { parcel: ParcelId, aircraft: AircraftId, battery: BatteryId }

pub fn Pairing.differences(self, other: Pairing) -> Int {
  [@aircraft != other.aircraft, @battery != other.battery].count(differs => differs)
}

pub type Plan { pub readonly slots: List<Pairing?> }
  claim 1 <= @slots.size <= max_slots
  // No parcel is in two slots.
  // allow(slow-guard): The claim above keeps the list short.
  claim every later in 0..@slots.size {
    every earlier in 0..later {
      @slots[earlier] is none or @slots[earlier]?.parcel != @slots[later]?.parcel
    }
  }

pub Plan is Json

pub fn Plan.new(slot_count: SlotCount) -> Plan { Plan { slots: List.filled(slot_count, none) } }

pub fn Plan.slot_of(self, parcel: ParcelId) -> Int? {
  @slots.find_where(filled => filled?.parcel == parcel)
}

// The empty slots, and the one that the parcel is in.
pub fn Plan.slots_open_to(self, parcel: ParcelId) -> List<Int> {
  claim every slot in result {
    0 <= slot < @slots.size and (@slots[slot] is none or @slots[slot]?.parcel == parcel)
  }

  claim every slot, filled in @slots {
    if filled is none or filled?.parcel == parcel { result.has(slot) }
  }

  claim every later in 0..result.size {
    every earlier in 0..later { result[earlier] < result[later] }
  }

  var open = List<Int>()
  for slot, filled in @slots {
    if filled is none or filled?.parcel == parcel { open.push(slot) }
  }

  open
}

// Empties each slot whose pairing matches.
pub fn Plan.without(self, matches: fn(Pairing) -> Bool) -> Plan {
  Plan {
    slots: @slots.map(filled => if filled is some(pairing) and matches(pairing) {
      none
    } else {
      filled
    }),
  }
}

// The parcel leaves any other slot that it was in, and what was in this slot is taken off.
pub fn Plan.filling(self, slot: Int, pairing: Pairing) -> Plan {
  claim result.slots[slot] == pairing
  claim if every filled in @slots { filled?.parcel != pairing.parcel } {
    result.slots == @slots.with_item_at(slot, pairing)
  }

  var slots = @without(other => other.parcel == pairing.parcel).slots
  slots[slot] = pairing
  Plan { slots }
}

pub fn Plan.exchanging(self, first: Int, second: Int) -> Plan {
  var slots = copy @slots
  slots.swap(first, second)
  Plan { slots }
}

// This is none if it would cut off a slot that's filled.
pub fn Plan.resized(self, slot_count: SlotCount) -> Plan? {
  kept = min(slot_count, @slots.size)
  if @slots[kept..].any(filled => filled is not none) { return none }
  var slots = copy @slots
  slots.truncate(kept)
  slots.grow_by(slot_count - kept, none)
  Plan { slots }
}
