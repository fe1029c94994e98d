// The booking agent, who presses keys and reads the screen. A Session runs the view with no
// terminal.
import extra/term_ui as ui
import ../app { App }
import ../dates { Day }
import ../fixtures { disk_with_sheets, june }
import ../folder { Folder }
import ../view

with Fs, Disk, FileInfo, FileControl = disk_with_sheets()

pub const up = "\x1b[A"
pub const down = "\x1b[B"
pub const home_key = "\x1b[H"
pub const end_key = "\x1b[F"

pub data Agent { state: App, session: ui.Session, today: Day, idle_time: Duration = 0s }

pub fn restarted(today: Day, is_looking: Bool = false) -> Agent {
  var home = Folder("desk", is_looking)
  opening = home.load(today)
  Agent { state: App.new(home, opening), session: ui.Session.new((80, 24)), today }
}

// Types the keys, and returns the words on the screen a second later.
pub fn Agent.press(edit self, keys: Str) -> ignorable Text {
  @session.send_keys(keys, uses_alt: false)
  _ = @look()
  @session.advance(1s)
  @idle_time += 1s
  @look()
}

// The words on the screen, less its borders and scrollbars.
pub fn Agent.look(edit self) -> Text {
  frame = @session.render((edit provider) => with ui.View = edit provider {
    view.show(edit @state, @today, @idle_time)
  })

  frame.text().replace("│", " ").replace("┃", " ").words().list().join(" ")
}

// The keys that move through the queue to that inquiry.
pub fn Agent.keys_to(self, number: Size) -> Text {
  row = @state.queue.find_where(slot => @state.desk.inquiry(slot).number == number)
  home_key + down.repeat(row else panic("there's no such inquiry"))
}

pub fn Agent.select(edit self, number: Size) -> ignorable Text { @press(@keys_to(number)) }

// At the first hotel, on that day of June.
pub fn Agent.free_on(self, day: Int) -> Int { @state.desk.properties[0].hotel.free_on(june(day)) }

// The keys change nothing, on the disk or on the desk, and the screen has each of those words.
pub fn Agent.expect_refusal(edit self, keys: Str, words: [Str]) {
  files = copy Fs.files
  records = @state.desk.records()
  screen = @press(keys)
  expect Fs.files == files and @state.desk.records() == records
  for word in words { expect screen.contains(word) }
}

// At each size, the screen has the whole warning, and each of those phrases between bars.
pub fn Agent.expect_readable_warning(edit self, phrases: Str) {
  some(:warning(text)) = copy @state.notice else panic("nothing was refused")
  for size in [(60, 14), (60, 15), (61, 16), (64, 18), (70, 20), (200, 14), (80, 24), (60, 50)] {
    @session.resize(size)
    screen = @look()
    expect screen.contains(text) and phrases.split('|').all(phrase => screen.contains(phrase))
  }
}
