// Times the keys on groups that stay for up to a year at the busy hotel.
import io
import ./helpers/busy_hotel
import ./helpers/dates { date }
import ./helpers/driver { Running }

const down = "\x1b[B"
const home_key = "\x1b[H"

fn start_on(today: Str) -> (Running, Duration) {
  var running = driver.start(flags: ["--today", today, "--save"])
  taken = running.press("", "Should We Take the Group")
  (running, taken)
}

fn start_afresh() -> Running {
  busy_hotel.write_desk(date("2027-06-01"))
  (running, _) = start_on("2027-06-01")
  running
}

fn check(action: Str, taken: Duration, limit: Duration) {
  if taken > limit { panic("{action} took {taken}, which is over {limit}") }
}

// On a slow or crowded machine, the limits grow with the time that it takes to start.
fn check_move(taken: Duration, start: Duration) { check("moving", taken, max(1s, start / 2)) }

fn check_typing(taken: Duration, start: Duration) { check("typing", taken, max(500ms, start / 4)) }

fn enter_and_quote() {
  var running = start_afresh()
  running.press("nWeekend\r2027-06-21\r2\r30\r100\r", "Break-even rate $217.19")
  entering = running.press("nCrew\r2027-06-21\r365\r30\r100\r", "Break-even rate $133.88")
  running.press("nMonth\r2027-06-21\r31\r30\r100\r", "Break-even rate $140.73")
  running.press("", "1 Mon 7 Jun  -14d    $112.94")
  running.press("nLonger\r2027-06-21\r32\r30\r100\r", "Break-even rate $139.26")
  running.quit()

  var (again, start) = start_on("2027-06-01")
  check("entering", entering, start * 2)
  for title in ["#2 Crew", "#3 Month", "#4 Longer"] { check_move(again.press(down, title), start) }
  again.press(home_key + down, "#2 Crew")
  again.press("1", "over 31 nights")
  check_typing(again.press("o189", "A rate of $189.00"), start)
  check_typing(again.press("\r2027-06-10", "2027-06-10"), start)
  check("quoting", again.press("\r", "Dear Crew"), start * 2)
  again.quit()

  if not io.read_text("desk/letters/offer-2-1.txt").contains("$2,069,550.00") {
    panic("the letter has the wrong total")
  }
}

// Every other way to price a long group: what fits, a counter and an extension.
fn counter_and_extend() {
  var running = start_afresh()
  running.press("nWeekend\r2027-06-21\r2\r30\r100\r", "#1 Weekend")
  running.press("nArmy\r2027-06-21\r365\r300\r100\r", "What fits: 250 at")
  running.quit()

  var (again, _) = start_on("2027-06-01")
  moving = again.press(down, "What fits: 250 at")
  typing_what_fits = again.press("f\r\r\r189", "A rate of $189.00")
  again.press("\x1bc\r\r30\r", "A rate of $133.88")
  typing_counter = again.press("189\r2027-06-02", "2027-06-02")
  again.press("\r", "Dear Army")
  again.quit()

  // This start has no long group to price.
  var (later, start) = start_on("2027-06-03")
  later.press(down + "x", "A rate of $189.00")
  typing_extension = later.press("2027-06-15", "2027-06-15")
  later.press("\r", "Offer 2-2")
  later.quit()

  check_move(moving, start)
  for taken in [typing_what_fits, typing_counter, typing_extension] { check_typing(taken, start) }
}

fn main() {
  enter_and_quote()
  counter_and_extend()
}
