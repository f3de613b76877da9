// What has to be delivered, and where to.
import json { Json }
import ./wind { Compass }

pub const max_distance = 300

pub type ParcelId = distinct Int
pub type Kilometers = Int where 1 <= it <= max_distance, "Enter 1 to 300 km, in whole kilometers."
pub type Grams = Int where 1 <= it <= 20_000

pub data Parcel is Json {
  clinic: Text,
  contents: Text = "",
  weight: Grams,
  distance: Kilometers,
  bearing: Compass,
  is_urgent: Bool = false,
  // This counts from the day's midnight, as Now does, so it can be on the day before or after. It's
  // none for a parcel that's already on the shelf.
  packed_at: Int? = none,
}

// The first minute at which it can leave.
pub fn Parcel.packed_by(self) -> Int { @packed_at else 0 }
