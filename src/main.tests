// These tests run the real main on a simulated machine.
import tasks
import extra/tui
import server/scenarios { HostProcess, becomes_true, run_command, start_command, write_file }
import ./fixtures { block_of, inn_and_lodge, june, request_for, sample }
import ./inquiry { Inquiry }
import ./saved

const arguments = "desk --today 2027-06-01 --save"

// A wedding is waiting for 40 rooms at the Inn.
fn write_desk() {
  files = inn_and_lodge()
  write_file("desk/hotels.csv", files.hotels)
  write_file("desk/stays.csv", files.stays)
  write_file("desk/demand.csv", files.demand)
  wedding = Inquiry { number: 1, request: request_for(block_of(12, 1, 40)) }
  record = desk.Record { hotel_name: "Inn", inquiry: wedding }
  write_file("desk/inquiries.json", saved.encode([record]))
}

fn screen(running: HostProcess) -> Text {
  var pane = tui.Pane.new(80, 24, 0)
  _ = pane.push(running.terminal_output().bytes)
  pane.frame(0).text()
}

// Types the keys, and waits for the screen to show the text.
fn press(running: HostProcess, keys: Str, expected: Str) {
  running.type_text(keys)
  expect becomes_true(5s, () => screen(running).contains(expected))
}

test "only one copy at a time can use a folder" with scenarios {
  scenarios.run(main, autostart: false, () => {
    write_desk()
    first = start_command(arguments, has_terminal: true)
    press(first, "", "$350.00")
    second = run_command(arguments, has_terminal: true)
    expect second.exit_code == 1 and (second.stdout + second.stderr).contains("another copy")

    first.type_text("q")
    expect first.wait_for_exit(1s) == 0
    third = start_command(arguments, has_terminal: true)
    press(third, "", "$350.00")
    third.type_text("\x03")
    expect third.wait_for_exit(1s) == 130
  })
}

test "it says so if there's no folder or no terminal" with scenarios {
  scenarios.run(main, autostart: false, () => {
    expect run_command(arguments).stderr.contains("can't open desk")
    write_desk()
    piped = run_command(arguments)
    expect piped.exit_code == 1 and piped.stderr.contains("can't use the terminal")
  })
}

test "with no key pressed, an offer expires when the clock passes its last day" with scenarios {
  scenarios.run(main, autostart: false, () => {
    write_desk()
    running = start_command("desk", has_terminal: true)
    press(running, "nChoir\rInn\r2999-01-01\r1\r5\r90\ro\r\r\r", "held to")
    scenarios.move_clock(8 * 24h)
    expect becomes_true(1m, () => screen(running).contains("1 offer expired"))
    running.type_text("q")
    expect running.wait_for_exit(1s) == 0
  })
}

test "Enter on yesterday's quote doesn't offer a rate that wasn't shown" with scenarios {
  scenarios.run(main, autostart: false, () => {
    write_desk()
    write_file("desk/demand.csv", "hotel,arrival,nights,rooms,rate\nInn,2999-01-01,7,30,100\n")
    running = start_command("desk", has_terminal: true)
    press(running, "nChoir\rInn\r2999-01-01\r1\r10\r90\ro\r\r\r", "held to")
    press(running, "nBall\rInn\r2999-01-01\r1\r40\r90\ro\r", "A rate of $525.00")

    // The computer sleeps until the choir's offer has expired.
    scenarios.move_clock(8 * 24h)
    press(running, "\r", "A rate of $350.00")
    _ = tasks.sleep(1s)
    press(running, "\r", "Dear Ball")
    running.type_text("q")
    expect running.wait_for_exit(1s) == 0
  })
}

fn write_sample() {
  for (name, contents) in sample { write_file("desk/{name}", contents) }
}

fn files_on_disk() -> Map<Text, List<u8>> {
  scenarios.main_host().edit_disk(disk => copy disk.files)
}

// Starts the program, presses each step's keys and waits for its text, and then quits.
fn visit(command: Str, steps: [(Str, Str)]) {
  running = start_command(command, has_terminal: true)
  for (keys, expected) in steps { press(running, keys, expected) }
  running.type_text("q")
  expect running.wait_for_exit(1s) == 0
}

test "the example in README.md runs as shown" with scenarios {
  scenarios.run(main, autostart: false, () => {
    write_sample()
    visit(arguments, [
      ("nChess club\rHarbor\r2027-06-12\r1\r10\r250\r", "#6 Chess club"),
      ("", "Break-even rate $302.14"),
      ("\r", "Expected ordinary bookings"),
      ("\x1b", "Better dates"),
      ("o", "A rate of $302.14"),
      ("", "2027-06-08"),
      ("320\r\r", "$3,200.00"),
      ("", "letters/offer-6-1.txt"),
      ("\x1b", "held to 8 Jun"),
      ("ay", "confirmed"),
    ])
  })
}

test "looking at a later day expires no real offer, and changes no file" with scenarios {
  scenarios.run(main, autostart: false, () => {
    write_sample()
    visit(arguments, [("o\r2027-06-08\r", "letters/offer-1-1.txt")])
    scenarios.remove_file("desk/letters/offer-1-1.txt")
    before = files_on_disk()

    visit("desk --today 2027-06-09", [
      ("", "#2 Dental congress"),
      ("d", "--save"),
      ("\x1b[F", "The offer expired after Tue 8 Jun"),
      ("", "looking only"),
    ])
    visit("desk --today 2027-06-01", [
      ("", "#2 Dental congress"),
      ("", "d decline"),
      ("\x1b[F", "held to 8 Jun"),
      ("l", "Dear Okafor wedding"),
    ])
    expect files_on_disk() == before
  })
}

test "looking at a folder that has never been used leaves nothing in it" with scenarios {
  scenarios.run(main, autostart: false, () => {
    write_sample()
    scenarios.remove_file("desk/inquiries.json")
    before = files_on_disk()
    visit("desk --today 2027-06-01", [("", "no inquiries yet"), ("r", "were loaded")])
    expect files_on_disk() == before
  })
}

test "only --today without --save is looking, whatever its date" with scenarios {
  scenarios.run(main, autostart: false, () => {
    now = time.date(Clock.now())
    for flags in ["", " --save", " --today {now} --save", " --today {now}", " --today 2001-01-01"] {
      write_desk()
      is_saved = flags.is_empty() or flags.ends_with("--save")
      running = start_command("desk{flags}", has_terminal: true)
      press(running, "d", if is_saved { "Declined." } else { "--save" })
      expect screen(running).lines()[0].contains("looking only") != is_saved
      expect scenarios.holds(scenarios.read_file("desk/inquiries.json"), "declined") == is_saved
      running.type_text("q")
      expect running.wait_for_exit(1s) == 0
    }
  })
}

test "it won't start without inquiries.json while a letter is out" with scenarios {
  scenarios.run(main, autostart: false, () => {
    write_sample()
    visit(arguments, [("o\r\r", "letters/offer-1-1.txt")])
    scenarios.remove_file("desk/inquiries.json")
    before = files_on_disk()
    refused = start_command(arguments, has_terminal: true)
    expect refused.wait_for_exit(5s) == 1 and files_on_disk() == before
    expect refused.terminal_output().contains("Restore inquiries.json, or move the letters away.")

    scenarios.main_host().run_function(() => {
      io.rename("desk/letters", "letters") catch e { panic("{e}") }
    })

    visit(arguments, [("", "no inquiries yet"), ("nBand\rH\r2027-06-19\r1\r5\r\r", "#1 Band")])
    expect scenarios.holds(scenarios.read_file("desk/inquiries.json"), "Band")
  })
}

test "it won't start, even to look, with an inquiries.json that's older than a letter"
    with scenarios {
  scenarios.run(main, autostart: false, () => {
    write_sample()
    visit(arguments, [("o\r\r", "letters/offer-1-1.txt")])
    backup = scenarios.read_file("desk/inquiries.json") else panic("the quote was saved")
    visit("desk --today 2027-06-05 --save", [("\x1b[Fx2027-06-12\r", "letters/offer-1-2.txt")])
    write_file("desk/inquiries.json", backup)

    before = files_on_disk()
    for flags in ["", " --save"] {
      refused = start_command("desk --today 2027-06-09{flags}", has_terminal: true)
      expect refused.wait_for_exit(5s) == 1 and files_on_disk() == before
      said = refused.terminal_output()
      expect said.contains("offer-1-2.txt") and not said.contains("offer-1-1.txt")
      expect said.contains("Restore a newer inquiries.json, or move those letters away.")
    }

    scenarios.remove_file("desk/letters/offer-1-2.txt")
    visit("desk --today 2027-06-09 --save", [("\x1b[F", "The offer expired after Tue 8 Jun")])
  })
}

test "it won't start with the letter of an inquiry that was deleted by hand" with scenarios {
  scenarios.run(main, autostart: false, () => {
    write_sample()
    visit(arguments, [("\x1b[B", "#2 Dental congress"), ("o\r\r", "letters/offer-2-1.txt")])
    records = saved.decode(scenarios.read_file("desk/inquiries.json") else panic("it was saved"))
    write_file(
      "desk/inquiries.json",
      saved.encode(records.filter(each => each.inquiry.number != 2)),
    )

    refused = start_command(arguments, has_terminal: true)
    expect refused.wait_for_exit(5s) == 1 and refused.terminal_output().contains("offer-2-1.txt")

    scenarios.remove_file("desk/letters/offer-2-1.txt")
    visit(arguments, [("nBand\rH\r2027-06-19\r1\r5\r\r", "#6 Band")])
  })
}

test "two ditto marks don't hide the stays between them" with scenarios {
  scenarios.run(main, autostart: false, () => {
    stays = """
      hotel,arrival,nights,rooms,notes
      Harbor,2027-06-10,1,1,"
      Harbor,2027-06-12,1,100,tour
      Harbor,2027-06-14,1,1,"

      """
    write_sample()
    write_file("desk/stays.csv", stays)
    refused = start_command(arguments, has_terminal: true)
    expect refused.wait_for_exit(5s) == 1
    expect refused.terminal_output().contains("stays.csv, line 2: a cell has a line break")

    write_file("desk/stays.csv", stays.replace(`"`, `"late, 2 cots"`))
    visit(arguments, [("", "#1 Okafor wedding"), ("", "No room: Sat 12 Jun 2027 has 20 rooms")])
  })
}

const time_to_midnight = 5s

// Runs across the midnight that begins 2 June. Pricing takes no simulated time, so this stands in
// for a busy hotel: for some milliseconds after midnight, each pass of the view takes some more.
fn slow_main() -> u8 {
  [busy_for, each_pass] = Env.args().map(word => {
    Duration.from_ms(word.to_int() else panic("that's a number"))
  }) else panic("it takes two times")

  var home = Folder("desk")
  opening = home.load(june(1)) catch e { panic("{e}") }
  var state = App.new(home, opening)
  midnight = Clock.monotonic() + time_to_midnight
  _ = run_on_screen(edit state, () => {
    if Clock.monotonic() < midnight { return june(1) }
    if Clock.monotonic() < midnight + busy_for { _ = tasks.sleep(each_pass) }
    june(2)
  }) catch e {
    panic("{e}")
  }

  0
}

type Beats = Int where 0 <= it <= 40

test "however slow the view is, no key saves until the new day has been up for a second" (
  pass: Beats,
  first_beat: Beats,
  choices: [u8; 5],
) with scenarios {
  scenarios.run(slow_main, autostart: false, () => {
    write_sample()
    before = files_on_disk()
    running = start_command("30000 {pass * 300}", has_terminal: true)

    // A beat is 300 ms. The program notices midnight by itself after 5 seconds.
    _ = tasks.sleep(time_to_midnight + 100ms)
    keys = ["d", "\x1b[B", "dd", "r", ""]
    var beat = 0, beats_up = 0
    while beats_up < 3 {
      if beat >= first_beat {
        running.type_text(keys[choices[beat % choices.size] % keys.size])
      }

      _ = tasks.sleep(300ms)
      beat += 1
      if screen(running).contains("Wed 2 Jun 2027") { beats_up += 1 }
    }

    _ = tasks.sleep(1m)
    expect files_on_disk() == before and not running.terminal_output().contains("loaded")
    press(running, "d", "Declined.")
  })
}

test "a key works soon after the new day has been up for a second, however long that took"
    with scenarios {
  scenarios.run(slow_main, autostart: false, () => {
    write_sample()
    running = start_command("500 {each(500, 4000, 25_000)}", has_terminal: true)
    _ = tasks.sleep(time_to_midnight + 100ms)
    running.type_text("\x1b[B")
    while not screen(running).contains("Wed 2 Jun 2027") { _ = tasks.sleep(100ms) }
    _ = tasks.sleep(800ms)
    press(running, "d", "It's a new day, so nothing was done")
    _ = tasks.sleep(300ms)
    press(running, "d", "Declined.")
  })
}
