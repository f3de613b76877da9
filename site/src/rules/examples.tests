// Small bases with round numbers, for answers that can be worked out by hand. In still air, a
// parcel for d km takes 1.2 d minutes there and back, and 30 + 10 d Wh. A charger gives 15 Wh a
// minute, and slots are 15 minutes apart from 07:00, which is minute 420.
import random
import ./aircraft { Aircraft, AircraftId }
import ./base { Base }
import ./battery { Battery, BatteryId, Health }
import ./parcel { Kilometers, Parcel, ParcelId }
import ./plan { Pairing, Plan, SlotCount }
import ./wind { Compass, Wind }

pub const plane = Aircraft {
  name: "A",
  max_load: 2000,
  airspeed: 100,
  cruise_power: 480,
  max_wind: 45,
}

pub fn routine(distance: Kilometers) -> Parcel {
  Parcel { clinic: "Km {distance}", weight: 1000, distance, bearing: :n }
}

pub fn urgent(distance: Kilometers) -> Parcel { Parcel { ..routine(distance), is_urgent: true } }

// Ids count from 1, as the page's do, so `pair(1, 2, 3)` is the first parcel on A2 and B3. Each
// battery is rated at 1,000 Wh.
pub fn base_with(parcels: [Parcel], healths: [Health], aircraft: Int = 3) -> Base {
  var base = Base {}
  for index, parcel in parcels { base.parcels[ParcelId(index + 1)] = parcel }
  for id in 1..=aircraft {
    base.aircraft[AircraftId(id)] = Aircraft { ..plane, name: "A{id}" }
  }

  for index, health in healths {
    id = index + 1
    base.batteries[BatteryId(id)] = Battery { name: "B{id}", rated: 1000, health }
  }

  base
}

pub fn pair(parcel: Int, aircraft: Int, battery: Int) -> Pairing {
  Pairing { parcel: ParcelId(parcel), aircraft: AircraftId(aircraft), battery: BatteryId(battery) }
}

pub fn drawn_pairing(base: Base, parcel: Int, edit dice: random.Rng) -> Pairing {
  pair(parcel, 1 + dice.below(base.aircraft.size), 1 + dice.below(base.batteries.size))
}

pub fn plan_with(filled: [(Int, Pairing)], slots: SlotCount = 16) -> Plan {
  var plan = Plan(slots)
  for (slot, pairing) in filled { plan = plan.filling(slot, pairing) }
  plan
}

// A carelessly planned morning, with so few aircraft and batteries that flights compete for them.
pub fn crowded_morning(seed: u32) -> (Base, Plan) {
  var dice = random.new(seed)
  parcels = List.filled_by(9, _ => Parcel {
    ..routine(5 + dice.below(70)),
    weight: 200 + dice.below(2200),
    bearing: Compass.all[dice.below(16)],
    is_urgent: dice.below(3) == 0,
    packed_at: if dice.below(4) == 0 { 420 + dice.below(180) } else { none },
  })

  var base = base_with(parcels, [100, 80, 60, 45])
  base.wind = Wind { speed: dice.below(35), from: Compass.all[dice.below(16)] }
  base.aircraft[AircraftId(3)] = Aircraft { ..plane, max_load: 4000, airspeed: 80 }
  base.batteries[BatteryId(2)].opening_charge = dice.below(101)

  var plan = Plan(14)
  for parcel in 1..=8 {
    plan = plan.filling(dice.below(14), drawn_pairing(base, parcel, edit dice))
  }

  (base, plan)
}

// A few parcels, half of them urgent, that compete for two aircraft and some worn batteries.
pub fn tight_morning(seed: u32) -> (Base, Plan) {
  var dice = random.new(seed)
  parcels = List.filled_by(3 + dice.below(3), index => {
    Parcel { ..routine(10 + 10 * dice.below(7)), is_urgent: index % 2 == 0 }
  })

  healths: List<Health> = List.filled_by(3 + dice.below(2), _ => 30 + 10 * dice.below(8))
  var base = base_with(parcels, healths, aircraft: 2)
  base.aircraft[AircraftId(1)].airspeed = 100 + 20 * dice.below(2)

  slots = 4 + dice.below(7)
  var plan = Plan(slots)
  for parcel in 1..=parcels.size {
    if dice.below(4) == 0 { continue }
    plan = plan.filling(dice.below(slots), drawn_pairing(base, parcel, edit dice))
  }

  (base, plan)
}
