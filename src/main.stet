// groupdesk FOLDER
//
// A queue of hotel group inquiries, each priced by the ordinary bookings that it would push out.
import cli
import io
import screen_io { ScreenIo }
import system
import terminal
import time
import zone
import extra/term_ui as ui
import ./app { App }
import ./dates { Day }
import ./desk
import ./folder { Folder }
import ./hotel { Hotel }
import ./idle { Idle }
import ./problem { Problem }
import ./view

// Each of these is done in one place, so the claims there cover the whole program.
claim never uses Folder.save_letter except [App.open_letter]
claim never uses Folder.save except [App.commit]
claim never uses App.commit except [App.change_hotel, App.release_bumped]
claim never uses desk.Desk.changed except [App.change_hotel]
claim never uses Hotel.make_offer except [App.submit_offer]
claim never uses Hotel.extend except [App.submit_extension]
claim never uses Hotel.accept except [App.accept]

// Apart from saving the inquiries, nothing can replace or remove one of the agent's files.
claim never uses files except [Folder.save, files.read, io.lock, io.make_folders, io.save_new]

// Only these two write anything, and each claims not to in a run that's only looking.
claim never uses files except [Folder.save, Folder.save_letter, files.read, io.lock]

// Prices group inquiries for the hotels in FOLDER, which has these files:
//   hotels.csv  hotel,rooms,room_cost
//   stays.csv   hotel,arrival,nights,rooms
//   demand.csv  hotel,arrival,nights,rooms,rate
data Options {
  folder: cli.File,
  today: time.Date?,  // look at the queue as if it were this day, such as 2027-06-01
  save: Bool,         // with --today, save answers and write letters too
}

Options is cli.Cli { folder as "FOLDER" }

// How long the program has to finish after a signal such as SIGTERM.
const time_to_stop = 5s

type Calendar = fixed(Day) | local(zone.Zone)

fn Calendar.new(today: time.Date?) -> Calendar {
  if today is some(date) { return :fixed(date.day_number()) }
  :local(zone.local(system.time_zone()) catch e { fail Problem("{e}") })
}

fn Calendar.today(self) -> Day {
  match self {
    :fixed(day) => day
    :local(here) => here.to_local(Clock.now()).date.day_number()
  }
}

fn run(options: Options) -> ui.Ending {
  is_looking = options.today is not none and not options.save
  var home = Folder(options.folder.path(), is_looking)

  // Two copies could each offer the same rooms.
  _lock = io.lock("{home.path}/", 0s) catch e {
    if e.reason is :busy { fail Problem("another copy is using that folder") }
    fail Problem("can't open {e.unquoted()}")
  }

  calendar = Calendar.new(options.today)
  opening = home.load(calendar.today())
  var state = App.new(home, opening)
  run_on_screen(edit state, () => calendar.today()) catch e {
    fail Problem("can't use the terminal: {e}")
  }
}

fn run_on_screen(edit state: App, today: concurrent fn() -> Day) -> ui.Ending {
  // Reading inquiries.json again would let the next answer overwrite what had changed in it.
  claim never uses Folder.load

  (ending, received) = terminal.full_screen(time_to_stop, screen => {
    with ScreenIo = screen.io(), Idle = idle.Tally {}, ScreenIo = idle.TimedScreen {} {
      options = ui.Options { uses_alt: false, uses_mouse: false }
      ui.run(edit state, options, (edit draft, edit provider) => with ui.View = edit provider {
        view.show(edit draft, today(), Idle.total())
      })
    }
  })

  // If a signal stopped the program, it exits by that signal once main has returned.
  if received is some(signal) { Signals.exit_with_signal(signal) }
  ending
}

fn main() -> u8 {
  options = cli.read<Options>("groupdesk") catch e { return cli.report(e) }
  ending = run(options) catch e {
    return io.report(1, "groupdesk: {system.unquoted_line(e.message)}")
  }

  match ending {
    :quit => 0
    :interrupted => 130  // as a shell reports Ctrl-C
  }
}
