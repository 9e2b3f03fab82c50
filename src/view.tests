// What the keys and the clock do, and what a key acts on when it comes with a tick.
import ./helpers { Window, down, enter, expect_meter, hit_next, left, miss_next, right, tick, up }
import ./shot

test "single keys set the aim, strength and spread" {
  var window = Window.new()
  expect window.shows("Aim 0°  Strength 5  Spread 6")
  window.press("{left}{left}{up}+=")
  expect window.shows("Aim 4°  Strength 6  Spread 8")
  window.press("{right}{right}{right}{down}{down}-")
  expect window.shows("Aim -2°  Strength 4  Spread 7")
}

test "the wave moves only while it rolls, or by one moment for each step" {
  var window = Window.new(), expected = Play.new(course.open_green)
  window.wait(3)
  expect window.app.game.play.ball == expected.ball

  window.press(" ")
  window.wait(3)
  window.press(" ")
  window.wait(3)
  window.press("..")
  window.wait(3)
  expected.roll()
  for _ in 0..5 { expected.tick() }
  expect window.app.game.play.ball == expected.ball and window.shows("Space resume")

  window.press("r")
  expect window.shows("Space putt")
}

test "Enter goes on only after a hit" {
  var window = Window.after(" {enter}")
  window.wait(120)
  hit_next()
  window.press("m")
  expect window.shows("1. Open Green")
  window.press(enter)
  expect window.shows("2. Bank Shot  Par 2  Strokes 0")
}

test "s closes a slit, and is offered only where there is one" {
  var window = Window.new()
  expect not window.shows("s slits")
  window.press("4s")
  expect window.shows("s slits") and window.app.game.play.closed_slit == 0
}

type Keys = List<u8> where it.size <= 30

test "any keys in any window keep the wave whole" (keys: Keys, columns: u8, rows: u8) {
  choices = [left, right, up, down] + " .,mrs+-149c?{enter}lkx[]".char_list().map(char => "{char}")
  var window = Window.new()
  window.session.resize((columns, rows / 4))
  for key in keys {
    window.press(choices[key % choices.size])
    window.wait(1)
    expect window.app.game.play.ball.total().is_near(1.0, 1e-12)
  }
}

table Key | sent: Str {
  space   | " "
  dot     | "."
  comma   | ","
  lucky_m | "m"
  other_m | "m"
  r       | "r"
  s       | "s"
  plus    | "+"
  one     | "1"
  four    | "4"
  k       | "k"
  x       | "x"
  l       | "l"
  bracket | "["
  unused  | "z"
}

// When a key comes: before the next tick, just as that falls due, or once it has been painted.
type Timing = early | with_tick | after_tick
type Presses = List<(Key, Timing)> where it.size <= 10

// What README.md says that a key does, apart from the lab.
fn Game.press(edit self, key: Key) {
  match key {
    :space => if @play.phase is :rolling { @play.pause() } else { @play.roll() }
    :dot => @play.step()
    :comma => @play.step_back()
    :lucky_m | :other_m => @play.measure()
    :r | :k => @play.return_to_tee()
    :s => @play.switch_slit()
    :plus => @play.adjust(:wider)
    :one => @go_to(0)
    :four => @go_to(3)
    :x | :l | :bracket | :unused => {}
  }
}

test "a key acts on the wave that was last painted, whenever it comes" (presses: Presses) {
  var window = Window.new()
  window.app.game.play.roll()
  for _ in 0..100 { window.app.game.play.tick() }  // Each moment now changes the odds.
  var expected = copy window.app.game
  _ = window.look()

  for (key, timing) in presses {
    if timing is not :early { window.session.advance(tick) }
    if timing is :after_tick {
      _ = window.look()
      expected.play.tick()
    }

    if key is :lucky_m | :other_m and expected.play.is_under_way() {
      for _ in 0..2 {
        if key is :lucky_m { hit_next() } else { miss_next() }
      }
    }

    window.press(key.sent)
    expected.press(key)
    play = expected.play
    screen = window.text()
    expect window.app.game.play.ball == play.ball and window.app.game.play.phase == play.phase
    expect_meter(screen, play.chance(), play.history.peak_to_furthest.chance)
    expect screen.contains("{play.hole.name}  Par {play.hole.par}  Strokes {play.strokes} ")
    expect screen.contains("Paused") == (play.phase is :paused)
    expect screen.contains("You measured at") == (play.measured is not none)
  }
}

test "whatever I do to mine, and whenever, the kept putt is that putt played to my moment" (
  presses: Presses,
) {
  var window = Window.after("4+ks ")
  var unplayed: Play? = Play.new(course.two_slits, shot: shot.Shot { spread: 7 })
  for (key, timing) in presses {
    if timing is not :early { window.session.advance(tick) }
    if timing is :after_tick { _ = window.look() }
    window.press(key.sent)

    mine = window.app.game.play
    if key is :k { unplayed = copy mine }
    if key is :x | :one | :four { unplayed = none }
    var expected = copy unplayed
    if edit expected is some(putt) {
      putt.roll()
      for _ in 0..mine.history.moment { putt.step() }
    }

    kept = window.app.game.lab.kept
    expect kept?.ball == expected?.ball and kept?.history.readings == expected?.history.readings
    if mine.history.furthest == mine.history.moment { expect kept?.history == expected?.history }
  }
}
