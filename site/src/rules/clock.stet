// The board counts time in whole minutes from midnight.
import time

const minutes_in_day = 24 * 60

pub type MinuteOfDay = Int where 0 <= it < minutes_in_day

// A battery from an evening flight may still be charging after midnight, which reads "00:20 +1".
pub fn text(minute: Int) -> Text {
  face = "{(minute / 60 % 24).zero_pad(2)}:{(minute % 60).zero_pad(2)}"
  if minute < minutes_in_day { face } else { "{face} +{minute / minutes_in_day}" }
}

pub fn a_day_after(minute: MinuteOfDay) -> Int { minute + minutes_in_day }

pub fn from_time(of_day: time.TimeOfDay) -> MinuteOfDay { of_day.hour * 60 + of_day.minute }

pub fn to_time(minute: MinuteOfDay) -> time.TimeOfDay {
  time.TimeOfDay { hour: minute / 60, minute: minute % 60, second: 0, ms: 0 }
}

expect text(0) == "00:00"
expect text(7 * 60 + 5) == "07:05"
expect text(24 * 60) == "00:00 +1"

test "a time comes back from its field as it went in" (minute: MinuteOfDay) {
  expect from_time(to_time(minute)) == minute
}
