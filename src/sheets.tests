// What the help and the scorecard have in common, as boxes that hide the game.
import ./helpers { Window, enter }

test "time stands still behind the help and the scorecard, and nothing is measured" {
  (key, last_line) = each(("?", "q      quit"), ("c", "0 finished"))
  var window = Window.after(" {key}")
  before = copy window.app.game
  window.wait(3)
  window.press("m")
  expect window.shows(last_line) and window.shows("Esc close")
  expect window.app.game == before

  window.press(enter)
  window.wait(1)
  expect not window.shows("Esc close") and window.app.game != before
}

test "q quits from the help and the scorecard too" {
  var window = Window.after(each("?", "c"))
  expect not window.session.has_quit()
  window.press("q")
  expect window.session.has_quit()
}
