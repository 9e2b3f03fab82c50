// A Session runs the view with no terminal.
import ./course

const up = "\x1b[A"
const down = "\x1b[B"
const right = "\x1b[C"
const left = "\x1b[D"

type Student { session: ui.Session, play: Play }

fn Student.new() -> Student {
  Student { session: ui.Session.new((80, 24)), play: Play.new(course.open_green) }
}

fn Student.look(edit self) -> Text {
  @session.render((edit provider) => with ui.View = edit provider { show(edit @play) }).text()
}

fn Student.press(edit self, keys: Str) {
  @session.send_keys(keys)
  _ = @look()
}

fn Student.wait(edit self, ticks: Int) {
  for _ in 0..ticks {
    @session.advance(tick)
    _ = @look()
  }
}

test "single keys set the aim, strength and spread" {
  var student = Student.new()
  expect student.look().contains("Aim 0°  Strength 5  Spread 6")
  student.press("{left}{left}{up}+=")
  expect student.look().contains("Aim 4°  Strength 6  Spread 8")
  student.press("{right}{right}{right}{down}{down}-")
  expect student.look().contains("Aim -2°  Strength 4  Spread 7")
}

test "the wave moves only while it rolls, or by one moment for each step" {
  var student = Student.new(), expected = Play.new(course.open_green)
  student.wait(3)
  expect student.play.ball == expected.ball

  student.press(" ")
  student.wait(3)
  student.press(" ")
  student.wait(3)
  student.press("..")
  student.wait(3)
  expected.roll()
  for _ in 0..5 { expected.tick() }
  expect student.play.ball == expected.ball and student.look().contains("Space resume")

  student.press("r")
  expect student.look().contains("Space putt")
}
