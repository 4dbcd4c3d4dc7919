// Types into the built program, PROGRAM, on a terminal of its own, and checks what it draws.
import exec
import settings
import tasks
import extra/tui
import ./files { Mappings }

pub const down = "\x1b[B"
pub const ctrl_n = "\x0e"
pub const ctrl_u = "\x15"  // clears the input
const ctrl_q = "\x11"

const longest_wait = 30s

// One run of it, and a terminal emulator that shows its screen.
pub type Run { child: exec.Child, screen: tui.Pane }

// Starts it on invoice.csv, groups.csv and table.json in the current folder, and waits for it to
// open.
pub fn Run.start() -> Run {
  program = settings.program("PROGRAM") else panic("PROGRAM isn't set")
  options = exec.Start {
    input: :terminal,
    output: :terminal,
    rows: 24,
    columns: 80,
    input_permit: exec.any_input(),
  }

  :started(child) =
    exec.start("{program} invoice.csv groups.csv table.json", options) else panic("it didn't start")
  var run = Run { child, screen: tui.Pane.new(80, 24, 0) }
  run.press("", "Invoice")
  run
}

// Types the keys, and plays the program's output until the screen shows the text.
pub fn Run.press(edit self, keys: Str, text: Str) {
  terminal = Exec.stream(@child, :input) else panic("it has no terminal")
  terminal.add(keys.bytes)
  while not @screen.frame(0).text().contains(text) {
    output = tasks.limit_waits(longest_wait, () => terminal.next()) catch _ { none }
    _ = @screen.push(output else panic("it didn't show {text}, but {@screen.frame(0).text()}"))
  }
}

pub fn Run.quit(take self) {
  terminal = Exec.stream(@child, :input) else panic("it has no terminal")
  terminal.add(ctrl_q.bytes)

  // Read to the end, since it can't end while the terminal's buffer is full.
  while tasks.limit_waits(longest_wait, () => terminal.next()) is not none {}
  if not exec.wait_for_end(@child) is :exited(0) { panic("it didn't end cleanly") }
}

// Starts a run, and quits after these steps. Each has some keys, and a text that the screen has to
// show after them.
pub fn play(steps: [(Str, Str)]) {
  var run = Run.start()
  for (keys, expected) in steps { run.press(keys, expected) }
  run.quit()
}

// The build that scripts are given reads the largest files about half a second slower than a
// release.
const slower_reading = 500ms

// Plays the steps from this table, and panics unless opening and each step all take under `limit`.
// Other scripts are running too, so it has three tries. A script that calls this has a name that
// begins with timed_.
pub fn play_within(limit: Duration, what: Str, table: Mappings, steps: [(Str, Str)]) {
  var times = List<Duration>()
  for _ in 0..3 {
    files.save_table(table)
    var start = Clock.monotonic(), run = Run.start()
    times = [Clock.monotonic() - start - slower_reading]
    for (keys, expected) in steps {
      start = Clock.monotonic()
      run.press(keys, expected)
      times.push(Clock.monotonic() - start)
    }

    run.quit()
    if times.all(time => time < limit) { return }
  }

  panic("{what}: opening and the steps took {times}, and each should take under {limit}")
}
