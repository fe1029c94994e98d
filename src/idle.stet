// How long the program has spent waiting for keys.
//
// A terminal doesn't say when a key was pressed, and those that are pressed while the program is
// busy queue up. This clock stands still until they've all been handled, so by it each key is
// handled at the time that it was pressed.
import screen_io { ScreenIo }

pub shared port Idle = Tally { total, add }

pub data Tally { waited: Duration = 0s }

fn Tally.total(self) -> Duration { @waited }

fn Tally.add(edit self, wait: Duration) { @waited += wait }

// Wraps the terminal, and adds each wait for input to `Idle`.
pub data TimedScreen {}

pub TimedScreen is ScreenIo {
  forward size, palette, is_full_screen, hold, release, draw, write, wait_for_resize, suspend

  fn read(self, max_bytes: Size) -> ScreenIo.read {
    start = Clock.monotonic()
    input = ScreenIo.read(max_bytes)
    Idle.add(Clock.monotonic() - start)
    input
  }
}
