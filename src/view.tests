// A Session runs the view with no terminal.

const up = "\x1b[A"
const down = "\x1b[B"
const right = "\x1b[C"
const left = "\x1b[D"

type Student { session: ui.Session, app: App }

fn Student.new() -> Student {
  Student { session: ui.Session.new((80, 24)), app: App.new() }
}

fn Student.look(edit self, support: ColorSupport = :true_color) -> Text {
  @session
    .render((edit provider) => with ui.View = edit provider {
      show(edit @app, support, is_painting: false)
    })
    .text()
}

fn Student.press(edit self, keys: Str) {
  @session.advance(1ms)
  @session.send_keys(keys)
  _ = @look()
}

fn Student.wait(edit self, ticks: Int) {
  for _ in 0..ticks {
    @session.advance(tick)
    _ = @look()
  }
}

test "single keys set the aim, strength and spread" {
  var student = Student.new()
  expect student.look().contains("Aim 0°  Strength 5  Spread 6")
  student.press("{left}{left}{up}+=")
  expect student.look().contains("Aim 4°  Strength 6  Spread 8")
  student.press("{right}{right}{right}{down}{down}-")
  expect student.look().contains("Aim -2°  Strength 4  Spread 7")
}

test "the wave moves only while it rolls, or by one moment for each step" {
  var student = Student.new(), expected = Play.new(course.open_green)
  student.wait(3)
  expect student.app.game.play.ball == expected.ball

  student.press(" ")
  student.wait(3)
  student.press(" ")
  student.wait(3)
  student.press("..")
  student.wait(3)
  expected.roll()
  for _ in 0..5 { expected.tick() }
  expect student.app.game.play.ball == expected.ball and student.look().contains("Space resume")

  student.press("r")
  expect student.look().contains("Space putt")
}

// Returns the odds on the meter, as they're written.
fn meter_text(screen: Str) -> Text {
  (_, some(rest)) = screen.cut_text("In the cup") else panic("there's no meter")
  rest.words().first() else panic("the meter is blank")
}

fn hundredths(percent: Str) -> Int {
  percent.replace(".", "").trim_suffix("%").to_int() else panic("not a number")
}

// Expects the meter's number, bar and peak to be these, in a window that's 80 columns wide.
fn expect_meter(screen: Str, chance: Int, peak: Int) {
  row = screen.lines().first_where(line => line.starts_with("In the cup")) else panic("no meter")
  expect hundredths(meter_text(row)) == chance
  expect hundredths(row.words().last() else panic("no peak")) == peak

  // The bar has 48 columns, and is rounded down to an eighth of one.
  blocks = "▏▎▍▌▋▊▉█".char_list()
  eighths = row.char_list().sum(char => (blocks.find(char) else -1) + 1)
  expect eighths == chance * 48 * 8 / 10_000
}

test "a measurement is decided by the number on the screen" {
  var student = Student.new()
  student.press(" ")
  student.wait(120)
  shown = meter_text(student.look())
  winning_tickets = hundredths(shown)
  expect winning_tickets > 1000

  is_lucky = each(true, false)
  Random.below.answer_next(if is_lucky { winning_tickets - 1 } else { winning_tickets })

  // A tick that's due hasn't been shown, so it mustn't come before the key.
  student.session.advance(each(0ms, tick))
  student.press("m")
  screen = student.look()
  expect screen.contains("You measured at {shown}.") and screen.contains("Strokes 1")
  expect screen.contains(if is_lucky { "In the hole!" } else { "Miss." })
}

test "after a miss the meter reads zero, and remembers the peak" {
  var student = Student.new()
  student.press(" ")
  student.wait(120)
  student.press(" ")
  shown = meter_text(student.look())
  Random.below.answer_next(9999)
  student.press("m")
  expect meter_text(student.look()) == "0.00%" and student.look().contains("peak  {shown}")
}

test "the bar follows the odds: down from the peak, empty after a miss and full after a hit" {
  var student = Student.new()
  student.press(" ")
  student.wait(160)
  play = copy student.app.game.play
  expect 1000 < play.chance() < play.history.peak - 500
  expect_meter(student.look(), play.chance(), play.history.peak)

  is_lucky = each(true, false)
  Random.below.answer_next(if is_lucky { 0 } else { 9999 })
  student.press("m")
  expect_meter(student.look(), if is_lucky { 10_000 } else { 0 }, play.history.peak)
  expect student.look().contains("You measured at {odds.percent(play.chance())}.")
}

test "measuring on the tee does nothing" {
  var student = Student.new()
  student.press("m")
  expect student.look().contains("Strokes 0") and Random.below.calls.is_empty()
}

test "a comma pauses a rolling putt one moment before the last shown, and Space rolls it on" {
  var student = Student.new()
  student.press("k ")
  student.wait(5)
  student.session.advance(each(0ms, tick))  // A tick that's due hasn't been shown.
  student.press(",")
  student.wait(3)
  expect student.app.game.play.history.moment == 4 and student.look().contains("Paused")

  student.press(" ")
  student.wait(3)
  expect student.app.game.play.history.moment == 7 and not student.look().contains("Paused")
}

test "the kept putt steps back as far as mine can, and never has to start again from the tee" {
  var student = Student.new()
  student.press("k  {".".repeat(128)} ")
  student.wait(2)
  student.session.advance(each(0ms, tick))
  for moment in reverse 30..130 {
    student.press(",")

    // Starting again would bring its furthest moment down to this one.
    kept = student.app.game.lab.kept else panic("it was kept")
    expect kept.history.moment == moment and kept.history.furthest >= 129
  }
}

test "a digit goes to that hole, whose whole note fits on the screen" {
  index = each(0..course.holes.size)
  var student = Student.new()
  student.press("{index + 1}")
  screen = student.look()
  expect screen.contains("{index + 1}. {course.holes[index].name}  Par")
  expect screen.contains("Spread 6")
  expect screen.lines()[21..23].map(line => line.trim()).join(" ") == course.holes[index].note
}

test "Enter goes on only after a hit" {
  var student = Student.new()
  student.press(" \r")
  student.wait(120)
  Random.below.answer_next(0)
  student.press("m")
  expect student.look().contains("1. Open Green")
  student.press("\r")
  expect student.look().contains("2. Bank Shot  Par 2  Strokes 0")
}

test "s closes a slit, and is offered only where there is one" {
  var student = Student.new()
  expect not student.look().contains("s slits")
  student.press("4s")
  expect student.look().contains("s slits") and student.app.game.play.closed_slit == 0
}

test "it says which slit is closed: on the tee, under way, after a miss and after a hit" {
  (keys, words) = each(("4s", "The upper slit is closed."), ("4ss", "The lower slit is closed."))
  var student = Student.new()
  student.session.resize((80, each(16, 24)))
  for more in [keys, " ", "m", ".".repeat(120)] {
    student.press(more)
    expect student.look().contains(words) and not student.look().contains("…")
  }

  Random.below.answer_next(0)
  student.press("m")
  expect student.look().contains("In the hole!") and student.look().contains(words)
  student.press("4sss")
  expect not student.look().contains("closed")
}

test "a closed slit is drawn as wall, and an open one isn't" {
  var student = Student.new()
  student.press("4")
  for closed in [(false, false), (true, false), (false, true), (false, false)] {
    rows = student.look(:no_color).lines().map(line => line.char_list())
    expect (rows[8][31] == '█', rows[12][31] == '█') == closed
    student.press("s")
  }
}

test "time stands still behind the help and the scorecard, and nothing is measured" {
  (key, last_line) = each(("?", "q      quit"), ("c", "0 finished"))
  var student = Student.new()
  student.press(" {key}")
  before = copy student.app.game
  student.wait(3)
  student.press("m")
  expect student.look().contains(last_line) and student.look().contains("Esc close")
  expect student.app.game == before

  student.press("\r")
  student.wait(1)
  expect not student.look().contains("Esc close") and student.app.game != before
}

test "the scorecard shows an unfinished hole's strokes, and leaves them out of the total" {
  var student = Student.new()
  student.press(" mm3c")
  screen = student.look()
  expect screen.contains("1. Open Green      2        -  2 so far")
  expect screen.contains("0 finished         0        0  even par")
}

test "a hit is judged against par, and playing again doesn't spoil the scorecard" {
  var student = Student.new()
  student.press(" mm")
  while student.app.game.play.chance() == 0 { student.app.game.play.tick() }
  Random.below.answer_next(0)
  student.press("m")
  expect student.look().contains("That's a bogey, with 3 strokes.")

  student.press("1")
  expect student.read_card().contains("1. Open Green      2        3  a bogey")
  student.press(" mc")
  expect student.look().contains("1. Open Green      2        3  1 so far")
  expect student.look().contains("1 finished         2        3  1 over par")
}

// Rolls the putt on until it has a chance, and then hits.
fn Student.sink(edit self) {
  @app.game.play.roll()
  while @app.game.play.chance() == 0 { @app.game.play.tick() }
  Random.below.answer_next(0)
  @press("m")
}

// Opens the scorecard, and closes it again.
fn Student.read_card(edit self) -> Text {
  @press("c")
  card = @look()
  @press("c")
  card
}

test "the scorecard shows a replay's strokes beside my best, until its hit" {
  var student = Student.new()
  student.sink()
  for keys in ["1 mmm", "2", "1"] {
    student.press(keys)
    card = student.read_card()
    expect card.contains("1. Open Green      2        1  3 so far")
    expect card.contains("1 finished         2        1  1 under par")
  }

  expect student.look().contains("Strokes 3")
  student.sink()
  card = student.read_card()
  expect card.contains("1. Open Green      2        1  a hole in one")
    and not card.contains("so far")
  student.press("1")
  expect student.look().contains("Strokes 0")
}

test "Enter passes over a finished hole, even if its replay has strokes" {
  var student = Student.new()
  student.press("2")
  student.sink()
  student.press("2 m1")
  student.sink()
  student.press("\r")
  expect student.look().contains("3. Narrow Gap")
}

type Outcome = leave | miss | hit

// These go to one of the first two holes, and measure there once or not at all.
data Visit { is_second: Bool, outcome: Outcome }

type Visits = List<Visit> where it.size <= 8

test "the scorecard shows each hole's best, and every stroke that its next hit will count" (
  visits: Visits,
) {
  var student = Student.new(), spent = [0, 0], finishes: List<List<Int>> = [[], []]

  // The first hole starts out finished, so that most runs have a replay.
  for visit in [Visit { is_second: false, outcome: :hit }] + visits {
    at = if visit.is_second { 1 } else { 0 }
    student.press("{at + 1}")
    if visit.outcome is not :leave { spent[at] += 1 }
    if visit.outcome is :miss { student.press(" m") }
    if visit.outcome is :hit {
      student.sink()
      expect student.look().contains("with {spent[at].with_noun("stroke", "strokes")}.")
      finishes[at].push(replace(edit spent[at], 0))
    }

    card = student.read_card()
    for index, hole in course.holes[..2] {
      (_, some(rest)) = card.cut_text("│ {index + 1}. {hole.name}") else panic("it has no row")
      row = rest.cut_text("│").0
      expect row.words().get(1) == (finishes[index].min().map(best => "{best}") else "-")
      expect row.contains(" {spent[index]} so far") == (spent[index] > 0)
      expect row.contains("so far") == (spent[index] > 0)
    }
  }
}

test "q quits from the help and the scorecard too" {
  var student = Student.new()
  student.press(each("?", "c"))
  expect not student.session.has_quit()
  student.press("q")
  expect student.session.has_quit()
}

test "a whole round ends with the scorecard" {
  var student = Student.new()
  for _ in 0..9 {
    student.press(" m")
    while student.app.game.play.chance() == 0 { student.app.game.play.tick() }
    Random.below.answer_next(0)
    student.press("m")
    expect student.look().contains("with 2 strokes")
    student.press("\r")
  }

  screen = student.look()
  expect screen.contains("4. Two Slits       5        2  an albatross")
  expect screen.contains("Round complete!   26       18  8 under par")
}

test "the longest header and row of keys fit in 80 columns" {
  var student = Student.new()
  student.press(each("4", "6"))
  expect student.look().contains("q quit")
  student.press("{right.repeat(60)} {"m".repeat(10)} ")
  screen = student.look()
  expect screen.contains("Strokes 10") and screen.contains("Paused") and not screen.contains("…")
}

test "the odds stay readable in a narrow window" {
  var student = Student.new()
  student.session.resize((each(18, 30), 10))
  expect meter_text(student.look()) == "0.00%"
}

test "a narrow window doesn't cut a peak of 36.95% down to 3" {
  var student = Student.new()
  student.app.game.play.roll()
  for _ in 0..120 { student.app.game.play.step() }
  student.session.resize((27, 10))
  row = student.look().lines().first_where(line => line.contains("In the cup")) else panic("none")
  expect row.trim() == "In the cup  36.95%"
}

test "at any width, each number on the meter is whole, and is there if there's room" {
  (chance, peak) = each((0, 0), (512, 3695), (10_000, 9999))
  for columns in 1..=100 {
    var session = ui.Session.new((columns, 1))
    frame =
      session.render((edit provider) => with ui.View = edit provider { meter.show(chance, peak) })

    numbers = frame.text().words().filter(word => word.bytes.any(byte => byte.is_digit()))
    room = if columns >= 32 { 2 } else if columns >= 7 { 1 } else { 0 }
    expect numbers.join(" ") == [chance, peak][..room].map(it => odds.percent(it)).join(" ")
  }
}

type Keys = List<u8> where it.size <= 30

test "any keys in any window keep the wave whole" (keys: Keys, columns: u8, rows: u8) {
  choices = [left, right, up, down] + " .,mrs+-149c?\rlkx[]".char_list().map(char => "{char}")
  var student = Student.new()
  student.session.resize((columns, rows / 4))
  for key in keys {
    student.press(choices[key % choices.size])
    student.wait(1)
    expect student.app.game.play.ball.total().is_near(1.0, 1e-12)
  }
}

table Key | sent: Str {
  space   | " "
  dot     | "."
  comma   | ","
  lucky_m | "m"
  other_m | "m"
  r       | "r"
  s       | "s"
  plus    | "+"
  one     | "1"
  four    | "4"
  k       | "k"
  x       | "x"
  l       | "l"
  bracket | "["
  unused  | "z"
}

// When a key comes: before the next tick, just as that falls due, or once it has been painted.
type Timing = early | with_tick | after_tick
type Presses = List<(Key, Timing)> where it.size <= 10

// What README.md says that a key does, apart from the lab.
fn Game.press(edit self, key: Key) {
  match key {
    :space => if @play.phase is :rolling { @play.pause() } else { @play.roll() }
    :dot => @play.step()
    :comma => @play.step_back()
    :lucky_m | :other_m => @play.measure()
    :r | :k => @play.return_to_tee()
    :s => @play.switch_slit()
    :plus => @play.adjust(:wider)
    :one => @go_to(0)
    :four => @go_to(3)
    :x | :l | :bracket | :unused => {}
  }
}

test "a key acts on the wave that was last painted, whenever it comes" (presses: Presses) {
  var student = Student.new()
  student.app.game.play.roll()
  for _ in 0..100 { student.app.game.play.tick() }  // Each moment now changes the odds.
  var expected = copy student.app.game
  _ = student.look()

  for (key, timing) in presses {
    if timing is not :early { student.session.advance(tick) }
    if timing is :after_tick {
      _ = student.look()
      expected.play.tick()
    }

    if key is :lucky_m | :other_m and expected.play.is_under_way() {
      for _ in 0..2 {
        Random.below.answer_next(if key is :lucky_m { 0 } else { 9999 })
      }
    }

    student.press(key.sent)
    expected.press(key)
    play = expected.play
    screen = student.look()
    expect student.app.game.play.ball == play.ball and student.app.game.play.phase == play.phase
    expect_meter(screen, play.chance(), play.history.peak)
    expect screen.contains("{play.hole.name}  Par {play.hole.par}  Strokes {play.strokes} ")
    expect screen.contains("Paused") == (play.phase is :paused)
    expect screen.contains("You measured at") == (play.measured is not none)
  }
}

test "whatever I do to mine, and whenever, the kept putt is that putt played to my moment" (
  presses: Presses,
) {
  var student = Student.new()
  student.press("4+ks ")
  var unplayed: Play? = Play.new(course.two_slits, shot: shot.Shot { spread: 7 })
  for (key, timing) in presses {
    if timing is not :early { student.session.advance(tick) }
    if timing is :after_tick { _ = student.look() }
    student.press(key.sent)

    mine = student.app.game.play
    if key is :k { unplayed = copy mine }
    if key is :x | :one | :four { unplayed = none }
    var expected = copy unplayed
    if edit expected is some(putt) {
      putt.roll()
      for _ in 0..mine.history.moment { putt.step() }
    }

    kept = student.app.game.lab.kept
    expect kept?.ball == expected?.ball and kept?.history.readings == expected?.history.readings
    if mine.history.furthest == mine.history.moment { expect kept?.history == expected?.history }
  }
}
