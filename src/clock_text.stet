// Times of day as people read and write them, on the 24-hour clock.
import ./area { ClockTime, minutes_in_day }

// A journey can end after midnight, and then the time is followed by the days that have passed.
pub fn format(minutes: Size) -> Text {
  (days, time) = (minutes / minutes_in_day, minutes % minutes_in_day)
  text = "{(time / 60).zero_pad(2)}:{(time % 60).zero_pad(2)}"
  if days == 0 { text } else { "{text}+{days}d" }
}

// Reads "16:30" or "9:05".
pub fn parse(text: Str) -> ClockTime? {
  (hours, some(minutes)) = text.cut(':') else return none
  if hours.size > 2 or minutes.size != 2 { return none }
  (hour, minute) = (try hours.parse_digits(10), try minutes.parse_digits(10))
  if hour < 24 and minute < 60 { Int(hour) * 60 + Int(minute) } else { none }
}

pub proof fn every_time_reads_back(time: ClockTime) { claim parse(format(time)) == time }

expect format(0) == "00:00" and format(989) == "16:29" and format(1445) == "00:05+1d"
expect parse("9:05") == 545 and parse("23:59") == 1439

test "every time of day reads back" {
  for time in 0..minutes_in_day { expect parse(format(time)) == time }
}

test "text that isn't a time of day is refused" {
  expect parse(each("", "16", "16:3", "24:00", "16:60", "-1:00", ":30", "16:30:00", "4pm")) is none
}
