// A Session runs the view with no terminal.

test "the green fills the screen between the title and the keys" {
  lawn = Green.new([], green.circle(120.0, 40.0, 10.0))
  var session = ui.Session.new((80, 24))
  screen = session.render((edit provider) => with ui.View = edit provider { show(lawn) }).text()
  expect screen.count("▀") == 80 * 22 and screen.contains("quit")
}
