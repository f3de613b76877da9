// The board counts time in whole minutes from midnight.
import time

pub const minutes_in_day = 24 * 60

pub type MinuteOfDay = Int where 0 <= it < minutes_in_day

// A battery from an evening flight may still be charging after midnight, which reads "00:20 +1".
// Now can be set back to the evening before, which reads "23:40 -1".
pub fn text(minute: Int) -> Text {
  (days, of_day) = (minute.floor_div(minutes_in_day), time_of_day(minute))
  face = "{(of_day / 60).zero_pad(2)}:{(of_day % 60).zero_pad(2)}"
  if days == 0 { face } else if days > 0 { "{face} +{days}" } else { "{face} {days}" }
}

pub fn time_of_day(minute: Int) -> MinuteOfDay { minute.floor_mod(minutes_in_day) }

// The minute that's meant by a typed time. On a tie, it's the later one.
pub fn nearest(now: Int, typed: MinuteOfDay) -> Int {
  claim result.floor_mod(24 * 60) == typed and now - 12 * 60 < result <= now + 12 * 60

  ahead = time_of_day(typed - now)
  if ahead <= minutes_in_day / 2 { now + ahead } else { now + ahead - minutes_in_day }
}

// The minute that's meant by a typed packing time, for a parcel that was to be packed at `saved`.
pub fn packing_minute(now: Int, typed: MinuteOfDay, saved: Int?) -> Int {
  claim result.floor_mod(24 * 60) == typed
  claim if saved is some(minute) and minute.floor_mod(24 * 60) == typed {
    result == minute
  } else {
    now - 3 * 60 <= result < now + 21 * 60
  }

  if saved is some(minute) and time_of_day(minute) == typed { return minute }
  earliest = now - 3 * 60
  earliest + time_of_day(typed - earliest)
}

pub fn a_day_after(minute: MinuteOfDay) -> Int { minute + minutes_in_day }

pub fn from_time(of_day: time.TimeOfDay) -> MinuteOfDay { of_day.hour * 60 + of_day.minute }

pub fn to_time(minute: MinuteOfDay) -> time.TimeOfDay {
  time.TimeOfDay { hour: minute / 60, minute: minute % 60, second: 0, ms: 0 }
}

expect text(0) == "00:00"
expect text(7 * 60 + 5) == "07:05"
expect text(24 * 60) == "00:00 +1"
expect text(-20) == "23:40 -1"
expect [nearest(420, 410), nearest(420, 1140), nearest(420, 1141)] == [410, 1140, -299]
expect nearest(23 * 60 + 30, 35) == 24 * 60 + 35

test "a time comes back from its field as it went in" (minute: MinuteOfDay) {
  expect from_time(to_time(minute)) == minute
}
