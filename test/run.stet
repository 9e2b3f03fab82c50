// Plays the built program, PROGRAM, on a terminal of its own: two putts in the lab, stepped back
// from early and late, a miss, and then putts until a hit.
import exec
import net
import settings
import tasks
import extra/tui

// A script can't import the tests' helpers.
const up = "\x1b[A"
const down = "\x1b[B"
const left = "\x1b[D"

// Plays the program's output on `screen`, which is a terminal emulator, until that shows `text`.
fn wait_for(terminal: net.Conn, edit screen: tui.Pane, text: Str) {
  while screen.is_updating() or not screen.frame(0).text().contains(text) {
    output = tasks.limit_waits(10s, () => terminal.next()) catch _ { none }
    _ = screen.push(output else panic("it didn't show {text}, but {screen.frame(0).text()}"))
  }
}

fn main() {
  program = settings.program("PROGRAM") else panic("PROGRAM isn't set")
  options = exec.Start {
    input: :terminal,
    output: :terminal,
    rows: 24,
    columns: 80,
    input_permit: exec.any_input(),
  }

  :started(child) = exec.start(program, options) else panic("it didn't start")
  terminal = Exec.stream(child, :input) else panic("it has no terminal")
  var screen = tui.Pane.new(80, 24, 0)
  wait_for(terminal, edit screen, "Space putt")
  terminal.add("4{up.repeat(4)}++ks  {".".repeat(88)}".bytes)
  for text in ["Moment 88", "Mine  10.92%  27.48%", "Kept  21.08%  55.24%"] {
    wait_for(terminal, edit screen, text)
  }

  terminal.add(",".repeat(88).bytes)
  wait_for(terminal, edit screen, "Moment 0")
  terminal.add(".".repeat(88).bytes)
  for text in ["Moment 88", "Mine  10.92%  27.48%", "Kept  21.08%  55.24%"] {
    wait_for(terminal, edit screen, text)
  }

  for moment in 188..=1088 by 100 {
    terminal.add(".".repeat(100).bytes)
    wait_for(terminal, edit screen, "Moment {moment}")
  }

  terminal.add(",".repeat(120).bytes)
  for text in ["100 moments behind", "Moment 988"] { wait_for(terminal, edit screen, text) }

  terminal.add("l9  m".bytes)
  wait_for(terminal, edit screen, "Miss. You measured at 0.00%.")

  // This putt peaks at about 85%, so 20 misses in a row would mean that the draw is broken.
  terminal.add("r{left.repeat(45)}{down.repeat(3)}+++".bytes)
  var strokes = 1
  while not screen.frame(0).text().contains("In the hole!") {
    if strokes > 20 { panic("it never hit") }
    terminal.add("r  {".".repeat(111)}m".bytes)
    strokes += 1
    wait_for(terminal, edit screen, "Strokes {strokes} ")
    wait_for(terminal, edit screen, "You measured at 8")
  }

  terminal.add("q".bytes)

  // Read to the end, since it can't end while the terminal's buffer is full.
  while tasks.limit_waits(10s, () => terminal.next()) is not none {}
  if not exec.wait_for_end(child) is :exited(0) { panic("it didn't end cleanly") }
}
