// Short ways for scripts to write their dates.
import time { Date }

pub fn date(text: Str) -> Date { Date.parse(text) else panic("that's a date") }

pub fn later(from: Date, days: Int) -> Date {
  from.plus_days(days) else panic("that's within a few years")
}

// Day 0 is the day after tomorrow, so it's still to come if midnight passes during a script.
pub fn coming_day(day: Int) -> Date { later(time.date(Clock.now()), day + 2) }
