// Runs the built program, PROGRAM, on the folder "desk" and a terminal of its own.
import exec
import tasks
import extra/tui

// Types each step's keys, waits for the screen to show its text, and at the end quits.
pub fn run(steps: [(Str, Str)]) {
  var running = start()
  for (keys, expected) in steps { running.press(keys, expected) }
  running.quit()
}

pub type Running { child: exec.Child, screen: tui.Pane }

pub fn start(time_zone: Str = "UTC0", flags: [Text] = []) -> Running {
  program = Env.get("PROGRAM") else panic("PROGRAM isn't set")
  options = exec.Start {
    input: :terminal,
    output: :terminal,
    rows: 24,
    columns: 80,
    input_permit: exec.any_input(),
    settings: [exec.any_env("TZ", time_zone)],
  }

  command = exec.any_program(program, flags + ["desk"])
  :started(child) = exec.start(command, options) else panic("it didn't start")
  Running { child, screen: tui.Pane.new(80, 24, 0) }
}

pub fn Running.type_keys(self, keys: Str) {
  terminal = Exec.stream(@child, :input) else panic("it has no terminal")
  terminal.add(keys.bytes)
}

fn Running.next_output(self) -> List<u8>? {
  terminal = Exec.stream(@child, :input) else panic("it has no terminal")
  tasks.limit_waits(60s, () => terminal.next())
}

// Types the keys, and returns how long the screen takes to show the text.
pub fn Running.press(edit self, keys: Str, expected: Str) -> ignorable Duration {
  began = Clock.monotonic()
  @type_keys(keys)
  while not @screen.frame(0).text().contains(expected) {
    output = @next_output() catch _ { none }
    _ = @screen.push(output else panic("it didn't show {expected}, but {@screen.frame(0).text()}"))
  }

  taken = Clock.monotonic() - began
  Console.print("{expected}: {taken}")
  taken
}

pub fn Running.quit(take self) {
  // Read to the end, since it can't end while the terminal's buffer is full.
  @type_keys("q")
  while @next_output() is not none {}
  if not exec.wait_for_end(@child) is :exited(0) { panic("it didn't end cleanly") }
}
