// Days are counted as whole numbers, and a night goes by the day on which it begins.
import time

pub type Day = time.DayNumber

// 31 December 9999, the last date that can be written.
pub const last_day = 2_932_896

const weekdays: [Str; 7] = [
  "Monday", "Tuesday", "Wednesday", "Thursday", "Friday", "Saturday", "Sunday",
]

// Reads a date such as 2027-06-12.
pub fn parse(text: Str) -> Day? { time.Date.parse(text).map(date => date.day_number()) }

pub fn to_date(day: Day) -> time.Date { time.Date.from_day_number(day) }

pub fn day_and_month(day: Day) -> Text {
  date = to_date(day)
  "{date.day} {time.month_names[date.month - 1].first_bytes(3)}"
}

pub fn short(day: Day) -> Text { "{weekday(day).first_bytes(3)} {day_and_month(day)}" }

pub fn with_year(day: Day) -> Text { "{short(day)} {to_date(day).year}" }

pub fn in_full(day: Day) -> Text {
  date = to_date(day)
  "{weekday(day)}, {date.day} {time.month_names[date.month - 1]} {date.year}"
}

fn weekday(day: Day) -> Str { weekdays[to_date(day).weekday() - 1] }

test "dates are read and written" {
  day = parse("2027-06-12") else panic("that's a date")
  expect with_year(day) == "Sat 12 Jun 2027" and in_full(day) == "Saturday, 12 June 2027"
  expect parse("2027-02-29") is none and parse("9999-12-31") == last_day
}
