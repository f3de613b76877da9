// How far a battery can go in the day's wind.
import ./base { Base }
import ./battery { BatteryId }
import ./forecast { Flight, battery_outlook }
import ./parcel { Parcel, max_distance }
import ./wind { Compass }

// A range is quoted for a parcel of this many grams.
pub const usual_weight = 1000

// The farthest clinic in this direction that some aircraft could serve, in km, or 0 if there's
// none.
pub fn reach(base: Base, capacity: Int, bearing: Compass) -> Int {
  max_distance.partition_point(nearer => {
    parcel = Parcel { clinic: "", weight: usual_weight, distance: nearer + 1, bearing }
    base.least_energy(parcel) is some(energy) and base.settings.keeps_reserve(capacity, energy)
  })
}

pub data FullBattery { id: BatteryId, capacity: Int }

// Of the batteries that are full and on the shelf at a minute, the one that holds the most.
pub fn strongest_on_shelf(base: Base, flights: [Flight], minute: Int) -> FullBattery? {
  // A battery that's launched in this very minute has gone.
  so_far = base.as_of(minute + 1)
  on_shelf = base.batteries.filter_map((id, battery) => {
    outlook = battery_outlook(so_far, flights, id, minute + 1)

    // Before the first launch, a battery that hasn't been read is taken to be as it will be then.
    is_full = outlook.full_at <= minute
      or (so_far.last_reading(id) is none and outlook.full_at <= base.settings.first_launch)
    if not battery.is_in_service or not is_full { return none }
    some(FullBattery { id, capacity: outlook.capacity })
  })

  on_shelf.max_by(battery => battery.capacity)
}
