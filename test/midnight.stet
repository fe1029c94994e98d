// Presses keys on yesterday's screen at the busy hotel, across a real midnight.
import clock
import io
import tasks
import time
import ./helpers/busy_hotel
import ./helpers/dates { later }
import ./helpers/driver { Running }

// A time zone in which the day after `today` begins at that moment.
fn zone_with_midnight(today: time.Date, midnight: Moment) -> Text {
  behind = midnight.seconds() - later(today, 1).day_number() * 86_400
  sign = if behind < 0 { "-" } else { "" }
  "XXX{sign}{time.time_of_day(Moment.from_seconds(behind.abs()))}"
}

// Starts the program with time to draw its first screen before midnight, and opens a form or a
// question. It then presses `key` twice just after midnight, and expects that nothing is done.
fn refuse_at_midnight(
  today: time.Date,
  time_to_start: Duration,
  opening: Str,
  shown: Str,
  key: Str,
) -> Running {
  midnight = Moment.from_seconds((Clock.now() + time_to_start * 3 + 5s).seconds())
  var running = driver.start(zone_with_midnight(today, midnight))
  running.press("", "Should We Take the Group")
  running.press(opening, shown)
  before = (io.read("desk/inquiries.json"), io.list_names("desk"))

  _ = clock.sleep_until(midnight + 100ms)
  running.type_keys(key)
  _ = tasks.sleep(300ms)
  running.press(key, "It's a new day, so nothing was done")

  // A save would take as long as the new day's pricing did.
  _ = tasks.sleep(max(Clock.now() - midnight, 2s))
  if (io.read("desk/inquiries.json"), io.list_names("desk")) != before {
    panic("a key that was pressed on yesterday's screen was obeyed")
  }

  running
}

fn release_holds(today: time.Date) {
  busy_hotel.write_desk(today)
  night = later(today, 20)
  var setup = driver.start(zone_with_midnight(today, Clock.now() + 10m))
  time_to_start = setup.press("", "no inquiries")
  setup.press("nAmes\r{night}\r1\r50\r100\ro\r{today}\r", "Dear Ames")
  setup.press("\rnBaker\r{night}\r1\r100\r100\ro\r\r", "Dear Baker")
  setup.press("\rnCole\r{night}\r1\r40\r100\ro\r\r", "Dear Cole")
  setup.quit()
  io.append_lines("desk/stays.csv", "H,{night},1,130\n")

  var running = refuse_at_midnight(today, time_to_start, "", "#2 Baker was offered", "y")
  running.press("", "#3 Cole was offered")
  running.press("y", "40×1     no room")
  running.quit()
}

fn quote(today: time.Date) {
  busy_hotel.write_desk(today)
  var setup = driver.start(zone_with_midnight(today, Clock.now() + 10m))
  time_to_start = setup.press("", "no inquiries")
  setup.press("nClub\r{later(today, 20)}\r2\r30\r100\r", "#1 Club")
  setup.quit()

  var running = refuse_at_midnight(today, time_to_start, "o", "A rate of $217.19", "\r")
  running.press("", "A rate of $219.48")
  running.press("\r", "$219.48 per room")
  running.quit()
}

fn main() {
  // Its end in UTC is within 12 hours, which a time zone can make up.
  today = time.date(Clock.now() - 12h)
  release_holds(today)
  quote(today)
}
