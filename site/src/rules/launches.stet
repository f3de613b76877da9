// The record of a flight that has left. It's kept apart from the plan, so nothing that changes the
// plan can touch it.
import json { Json }
import ./plan { Pairing }

// These are the figures that it left with.
pub data Launch is Json {
  key slot: Size,
  pairing: Pairing,
  capacity: Size,
  energy: Size,
  launches_at: Int,
  delivers_at: Int,
  due_at: Int,
} where energy < capacity, launches_at < delivers_at < due_at

// One that's overdue is taken to land at Now.
pub fn Launch.lands_at(self, now: Int) -> Int { max(@due_at, now) }

pub fn Launch.energy_used(self) -> Size { @energy }

pub fn Launch.shares_parts_with(self, other: Pairing) -> Bool {
  @pairing.aircraft == other.aircraft or @pairing.battery == other.battery
}
