// A battery: what it holds, how it wears, and how long it takes to fill.
import json { Json }

// A battery loses 1 Wh of capacity for each this many Wh that it gives, or part of that.
pub const energy_per_wear = 1000

pub type BatteryId = distinct Int
pub type RatedEnergy = Int where 100 <= it <= 10_000, "Enter 100 to 10,000 Wh."
pub type Health = Int where 1 <= it <= 100, "Enter 1 to 100%."
pub type Percent = Int where 0 <= it <= 100, "Enter 0 to 100%."

pub data Battery is Json {
  name: Text,
  rated: RatedEnergy,
  // The share of its rated energy that it can still hold.
  health: Health,
  // How full it is at the first launch. One that isn't full is on its charger.
  opening_charge: Percent = 100,
  is_in_service: Bool = true,
}

// The charge that the dispatcher read off a battery, and when.
pub data Reading is Json { at: Int, charge: Percent }

pub fn Battery.capacity(self) -> Int {
  claim 1 <= result and result * 100 <= @rated * @health < (result + 1) * 100

  @rated * @health / 100
}

pub fn Battery.missing_at_opening(self) -> Int {
  (@capacity() * (100 - @opening_charge)).ceil_div(100)
}

pub fn wear(energy: Int) -> Int { energy.ceil_div(energy_per_wear) }

const tired = Battery { name: "B1", rated: 1150, health: 63, opening_charge: 40 }
expect tired.capacity() == 724 and tired.missing_at_opening() == 435
expect [wear(40), wear(1000), wear(1001)] == [1, 1, 2]
