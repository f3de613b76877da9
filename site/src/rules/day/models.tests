// Slow, plain answers for walks.tests to compare with. They share none of the code's sums.
import ../base { Base }
import ../battery { BatteryId }
import ../launches { Launch }
import ../plan { Pairing }

// Each earlier flight has landed, its battery has cooled and charged, and its aircraft has turned
// around.
pub fn may_leave(base: Base, pairing: Pairing, minute: Int) -> Bool {
  base.launches.all(it => {
    if it.pairing.battery != pairing.battery and it.pairing.aircraft != pairing.aircraft {
      return true
    }

    landing = it.landing else return false
    on_charger = minute - landing.at - base.settings.cooling_minutes
    is_charged = on_charger >= 0 and on_charger * 15 * 100 >= it.capacity * (100 - landing.charge)
    (it.pairing.battery != pairing.battery or is_charged)
      and (it.pairing.aircraft != pairing.aircraft or minute >= landing.at + 10)
  })
}

// The reading that the dispatcher last entered, and how often the battery had left by then.
pub data Entered { at: Int, charge: Int, launches: Int }

pub fn launches_on(base: Base, id: BatteryId) -> List<Launch> {
  base.launches.filter(it => it.pairing.battery == id)
}

// When a battery is full, by charging it a minute at a time. It's none if the reading is spent.
pub fn full_by_hand(base: Base, id: BatteryId, entered: Entered) -> Int? {
  flown = launches_on(base, id)
  if flown.size > entered.launches { return none }
  var minute = entered.at, holds = base.batteries[id].health * 10
  for launched in flown {
    landing = try launched.landing
    if landing.at > entered.at { return none }
    minute = max(minute, landing.at + base.settings.cooling_minutes)
    if landing.charge < 100 { holds -= 1 }
  }

  var hundredths = holds * entered.charge
  while hundredths < holds * 100 {
    hundredths += 15 * 100
    minute += 1
  }

  minute
}
