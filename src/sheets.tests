// What the help and the scorecard have in common, as boxes that hide the game.
import ./helpers { Window, enter, putt, strength_9 }

test "time stands still behind the help and the scorecard, and nothing is measured" {
  (key, last_line) = each(("?", "q      quit"), ("c", "0 finished"))
  var window = Window.after(" {key}")
  before = copy window.app.game
  window.wait(3)
  window.press("m")
  expect window.shows(last_line) and window.shows("Esc close")
  expect window.app.game == before

  window.press(enter)
  window.wait(1)
  expect not window.shows("Esc close") and window.app.game != before
}

test "q quits from the help and the scorecard too" {
  var window = Window.after(each("?", "c"))
  expect not window.session.has_quit()
  window.press("q")
  expect window.session.has_quit()
}

const paused_at_the_peak = "l5{strength_9}{putt(73)}"

test "five keys close either box, and leave the screen as it was" {
  var window = Window.after(paused_at_the_peak)
  before = window.look().runs()
  for box in ["?", "c"] {
    for key in [tui.Key.escape, :enter, :char(' '), :char('c'), :char('?')] {
      window.press(box)
      expect window.shows("Esc close")
      window.session.send_event(:key(key, :plain))
      window.wait(1)
      expect window.look().runs() == before and window.shows("Paused")
    }
  }
}

test "the game's keys do nothing behind either box" {
  var window = Window.after(paused_at_the_peak)
  before = window.look().runs()
  window.press("{each("?", "c")}2rl.k")
  window.press_escape()
  expect window.look().runs() == before
}
