// The limits apply to the average over one period, from 08:00 to 18:00.
import time { TimeOfDay }

pub const period = 600

const opening_hour = 8

// Minutes since the period began.
pub type Minute = Int where 0 <= it <= period

pub fn at(hour: Int, minutes: Int = 0) -> Minute { (hour - opening_hour) * 60 + minutes }

pub fn time_text(minute: Minute) -> Text {
  "{(opening_hour + minute / 60).zero_pad(2)}:{(minute % 60).zero_pad(2)}"
}

// The minutes from the period's start to a time of day, which may be outside the period.
pub fn read_time(text: Str) -> Int? {
  time = try TimeOfDay.parse(text)
  if time.second != 0 or time.ms != 0 { return none }
  (Int(time.hour) - opening_hour) * 60 + time.minute
}

expect read_time("13:05") == 305 and read_time("07:59") == -1 and read_time("13:05:01") is none
expect time_text(0) == "08:00"
expect time_text(at(13, minutes: 5)) == "13:05"
expect time_text(period) == "18:00"
