// The record of a flight that has left. It's kept apart from the plan, so nothing that changes the
// plan can touch it.
import json { Json }
import ./battery { Percent }
import ./plan { Pairing }
import ./readiness { real_energy }

pub data Landing is Json { at: Int, charge: Percent }

// All but the landing are the figures that it left with.
pub data Launch is Json {
  key slot: Size,
  pairing: Pairing,
  capacity: Size,
  energy: Size,
  launches_at: Int,
  delivers_at: Int,
  due_at: Int,
  landing: Landing? = none,
}
  where energy < capacity,
    launches_at < delivers_at < due_at,
    landing.map(it => it.at > launches_at) else true

// One that's overdue is taken to land at Now.
pub fn Launch.lands_at(self, now: Int) -> Int { @landing?.at else max(@due_at, now) }

pub fn Launch.energy_used(self) -> Size {
  claim result == real_energy(self)

  landed = @landing else return @energy
  (@capacity * (100 - landed.charge)).ceil_div(100)
}

pub fn Launch.is_in_air(self) -> Bool { @landing is none }

pub fn Launch.has_landed_by(self, minute: Int) -> Bool {
  @landing is some(landed) and landed.at <= minute
}

pub fn Launch.is_overdue(self, now: Int) -> Bool { @is_in_air() and now > @due_at }

pub fn Launch.last_recorded_at(self) -> Int { @landing?.at else @launches_at }

pub fn Launch.shares_parts_with(self, other: Pairing) -> Bool {
  @pairing.aircraft == other.aircraft or @pairing.battery == other.battery
}
