// How a day is saved, and how one that was saved by an earlier version is read.
part of day

pub Day is Json {
  is_saved = true
  version = 2

  // A packing time was then a time of day, which meant after midnight if it was more than 12 hours
  // before the first launch.
  fn upgrade(take old: DayV1) -> Day {
    var base = old.base
    cutoff = base.settings.first_launch - 12 * 60
    for _, edit parcel in base.parcels {
      if parcel.packed_at is some(minute) and minute < cutoff {
        parcel.packed_at = minute + clock.minutes_in_day
      }
    }

    Day { base, plan: old.plan }
  }
}

data DayV1 { base: Base, plan: Plan }
  where plan.slots.all(filled => filled.map(pairing => has_parts(base, pairing)) else true),
    base.launches.all(launched => is_in_place(base, plan, launched))

pub DayV1 is Json
