// The hints and the help, which tell the student what the keys do.
import ./helpers { Window, page_down, right }

test "in 80 columns, the hints give the keys that work now, and the open lab adds its own" {
  (pressed, row) = each(
    ("1", "←→ aim  ↑↓ strength  -+ spread  Space putt  l lab  1-9 hole  ? help  q quit"),
    ("4", "←→ aim ↑↓ strength -+ spread Space putt s slits l lab 1-9 hole ? help q quit"),
    ("4 ", "m measure Space pause ,. step r re-tee s slits l lab 1-9 hole ? help q quit"),
    ("4  ", "m measure Space resume ,. step r re-tee s slits l lab 1-9 hole ? help q quit"),
  )

  rows = each(16, 24)
  var window = Window.after(pressed)
  window.session.resize((80, rows))
  expect window.text().lines()[rows - 1].trim() == row
  window.press("l")
  expect window.text().lines()[rows - 1].trim() == row
  expect window.shows("k keep  x forget  [] line")
}

test "the longest header and row of keys fit in 80 columns" {
  var window = Window.after(each("4", "6"))
  expect window.shows("q quit")
  window.press("{right.repeat(60)} {"m".repeat(10)} ")
  screen = window.text()
  expect screen.contains("Strokes 10") and screen.contains("Paused") and not screen.contains("…")
}

test "at 80 by 24 the help gives the comma and the lab's keys, and nothing is lost" {
  var window = Window.after("{each("", "l")}{each("1", "4", "4 ", "4  ")}?")
  for words in [
    "The ball is a wave",
    ", .    go back one moment, or advance one",
    "l      open",
    "k x    keep",
    "[ ]    move",
    "Esc close",
  ] {
    expect window.shows(words)
  }

  expect not window.shows("…")
}

test "at 80 by 16 the help ends at r, and Page Down shows the rest" {
  var window = Window.new((80, 16))
  window.press("?")
  last = window.text().lines().last_where(row => row.bytes.any(byte => byte.is_letter()))
  expect last?.contains("r      go back to the tee") == true

  window.press(page_down)
  for words in ["l      open", "k x    keep", "[ ]    move", "Esc close"] {
    expect window.shows(words)
  }
}
