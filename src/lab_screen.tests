// These use the lab as a student would. They only press keys and read the screen.
import colors { ColorSupport }
import ./windows { Window }

const up = "\x1b[A"

// Returns the keys that putt, and pause so many moments later.
fn putt(moments: Int) -> Text { "  {".".repeat(moments)}" }

fn after_keys(keys: Str, support: ColorSupport = :true_color) -> Window {
  var window = Window.new((80, 24), support)
  window.press(keys)
  window
}

fn shows(edit window: Window, words: Str) -> Bool { window.look().text().contains(words) }

fn number_after(edit window: Window, label: Str) -> Int? {
  screen = window.look().text()
  rest = try screen.cut_text(label).1
  (try rest.words().first()).to_int()
}

// Returns the chance in the cup and Beyond, from the row of the lab's table that has this name.
fn readings(edit window: Window, name: Str) -> Text? {
  for line in window.look().text().lines() {
    if line.words().list().last_items(3) is [first, in_cup, beyond]
        and first == name
        and in_cup.ends_with("%") {
      return "{in_cup} {beyond}"
    }
  }

  none
}

test "l opens and closes the lab, which starts closed, and play goes on while it's open" {
  var window = after_keys("")
  closed = window.look().text()
  expect not closed.contains("Beyond")
  window.press("ll")
  expect window.look().text() == closed

  window.press("l ")
  for moment in 1..=3 {
    window.session.advance(33ms)
    expect number_after(edit window, "Moment") == moment
  }
}

test "on each tee the moment is 0, nothing is beyond, and the line is behind the last wall" {
  var window = after_keys("l")
  for index, line in [80, 78, 66, 64, 70, 71, 94, 80, 80] {
    window.press("{index + 1}")
    expect number_after(edit window, "Moment") == 0
    expect readings(edit window, "Mine") == "0.00% 0.00%"
    expect number_after(edit window, "Line at") == line
  }
}

test "the line moves a cell at a time and stops at the rails, and nothing else changes" {
  var window = after_keys("{up.repeat(4)}{putt(54)}")
  for (keys, line, beyond) in [
    ("l", 80, "52.17%"),
    ("[", 79, "58.46%"),
    ("]]", 81, "45.84%"),
    ("[".repeat(90), 2, "100.00%"),
    ("]".repeat(170), 158, "0.00%"),
  ] {
    window.press(keys)
    expect number_after(edit window, "Line at") == line
    expect readings(edit window, "Mine") == "0.05% {beyond}" and window.odds() == "0.05%"
    expect number_after(edit window, "Moment") == 54 and shows(edit window, "Strokes 0")
  }
}

test "[ and ] open the lab as they move the line" {
  (key, line) = each(("[", 79), ("]", 81))
  var window = after_keys(key)
  expect number_after(edit window, "Line at") == line
}

test "r and s restart the moment and leave the line, and going to a hole resets it" {
  var window = after_keys("4]]{putt(5)}{each("r", "s")}")
  expect number_after(edit window, "Moment") == 0 and number_after(edit window, "Line at") == 66
  window.press("4")
  expect number_after(edit window, "Line at") == 64
}
