// These tests run the real main on a fake terminal. Time is simulated, so waiting takes no time.
import sim
import sockets { FakeSignals }
import system { FakeEnv, FakeLog, FakeStdin, FakeStdout }
import tasks
import unix { FakeTerminal }
import extra/tui
import ./course
import ./helpers { forward, miss_next, word_after }
import ./odds
import ./play { Play }

with Env = FakeEnv.new(),
  Log = FakeLog.new(),
  Signals = FakeSignals.new(),
  Stdin = FakeStdin { input: [], stays_open: true },
  Stdout, Console = FakeStdout.new(),
  Terminal = FakeTerminal.new()

test "q quits, and the terminal is put back" {
  // If the q were lost, the program would rightly keep running.
  run_as_written()
  Stdin.after(2s, "q")
  expect main() == 0 and Terminal.mode is :normal
  expect Stdout.out.contains("Strokes")
}

test "Ctrl-C isn't a success" {
  run_as_written()
  Stdin.after(1s, "\x03")
  expect main() == 130
}

test "the terminal is put back after SIGTERM" {
  run_as_written()  // If the signal were lost, the program would rightly keep running.
  Signals.after(1s, :term)
  _ = main()
  expect Terminal.mode is :normal and Signals.exit_signal == :term
}

test "it says so if there's no terminal" {
  Terminal.attached = false
  expect main() == 1 and Log.lines.any(line => line.contains("can't use the terminal"))
}

const end_of_frame = "\x1b[?2026l"

// Returns each screen that the program painted, in order.
fn painted_screens() -> List<Text> {
  var pane = tui.Pane.new(80, 24, 0), screens = List<Text>()
  for output in Stdout.out.utf8_lossy().split_text(end_of_frame) {
    _ = pane.push("{output}{end_of_frame}")
    screens.push(pane.frame(0).text())
  }

  screens
}

test "the wave is in color if the terminal has it, and in characters under NO_COLOR" {
  run_as_written()
  has_color = each(true, false)
  Env.vars["TERM"] = "xterm-256color"
  if not has_color { Env.vars["NO_COLOR"] = "1" }
  Stdin.after(1s, "q")
  expect main() == 0

  screen = painted_screens().first_where(shown => shown.contains("Strokes")) else panic("no screen")
  expect screen.contains("▀") == has_color and screen.contains("*####*") == not has_color
}

test "a measurement uses the odds that were last painted, even at the instant of a tick" {
  run_as_written()
  measured_at = 1s + 33ms * 90 + each(-1ms, 0ms, 1ms)
  Stdin.after(1s, " ")
  Stdin.after(measured_at, "m")
  Stdin.after(measured_at + 100ms, "q")
  expect main() == 0

  screens = painted_screens()
  answer = screens.find_where(screen => screen.contains("You measured at")) else panic("no answer")
  shown = word_after(screens[answer - 1], "In the cup")
  expect shown != "0.00%" and word_after(screens[answer], "You measured at") == "{shown}."
}

test "the game goes on through a resize to nothing and back" {
  run_as_written()
  Stdin.after(1s, " ")
  Terminal.after(1100ms, 1, 1)
  Signals.after(1100ms, :winch)
  Terminal.after(1200ms, 80, 24)
  Signals.after(1200ms, :winch)
  Stdin.after(1300ms, "m")
  Stdin.after(1400ms, "q")
  expect main() == 0 and Log.lines.is_empty()
  expect painted_screens().any(screen => screen.contains("Miss. You measured at 0.00%."))
}

// A terminal that takes these times over its first frames, and then keeps up.
type SlowTerminal { delays: List<Duration> }

SlowTerminal is Stdout {
  fn write(self, data: [u8]) { Stdout.write(data) }
  fn flush(self) -> Stdout.flush { Stdout.flush() }

  fn write_unbuffered(self, data: [u8], more_ms: Int) -> Stdout.write_unbuffered {
    frames = Stdout.out.utf8_lossy().count(end_of_frame)
    if @delays.get(frames) is some(delay) { _ = tasks.sleep(delay) }
    Stdout.write_unbuffered(data, more_ms)
  }
}

test "the wave waits for a terminal that has stalled, so m uses the odds that it stalled on" {
  run_as_written()
  sim.set_max_delay(0ms)  // A key that's waiting can be read at once, as on a real terminal.
  Stdin.after(1s, " {forward(100)} ")
  Stdin.after(3s, "m")
  Stdin.after(4500ms, "q")
  miss_next()
  with Stdout = SlowTerminal { delays: [0s, 0s, 0s, 3s] } { expect main() == 0 }

  screens = painted_screens()
  expect word_after(screens[3], "In the cup") == "12.39%"
  expect word_after(screens[4], "You measured at") == "12.39%."

  // Once the terminal has caught up, the rest of the wave rolls on into the cup.
  expect word_after(screens[4], "In the cup") == "0.00%"
  expect word_after(screens[5], "In the cup") == "1.20%"
}

type Millis = Int where 0 <= it <= 1500
type Delays = List<Millis> where it.size <= 5

test "at any terminal's pace, each moment is painted and m uses the last" (
  delays: Delays,
  wait: Millis,
) {
  run_as_written()
  Terminal.rows = 6  // This keeps the frames cheap.
  Stdin.after(1s, " {forward(90)} ")
  measured_at = 1100ms + Duration.from_ms(wait)
  Stdin.after(measured_at, "m")
  Stdin.after(measured_at + Duration.from_ms(delays.sum()) + 100ms, "q")
  slow = SlowTerminal { delays: [0s] + delays.map(delay => Duration.from_ms(delay)) }
  with Stdout = slow { expect main() == 0 }

  screens = painted_screens()
  answer = screens.find_where(screen => screen.contains("You measured at")) else panic("no answer")
  expect answer >= 2

  var model = Play.new(course.open_green), shown = ""
  model.roll()
  for _ in 0..90 { model.tick() }
  for screen in screens[1..answer] {
    shown = word_after(screen, "In the cup")
    expect shown == odds.percent(model.chance())
    model.tick()
  }

  expect word_after(screens[answer], "You measured at") == "{shown}."
}
