import ./helpers { Window, forward, hit_next, putt }

test "a digit goes to that hole, whose whole note fits on the screen" {
  index = each(0..course.holes.size)
  var window = Window.after("{index + 1}")
  screen = window.text()
  expect screen.contains("{index + 1}. {course.holes[index].name}  Par")
  expect screen.contains("Spread 6")
  expect screen.lines()[21..23].map(line => line.trim()).join(" ") == course.holes[index].note
}

test "hole 3's note agrees with the lab, where spread 5 gets through better than 3 or 9" {
  (keys, beyond) = each(("---", "48.28%"), ("-", "58.21%"), ("+++", "45.70%"))
  var window = Window.after("l3{keys}{putt(150)}")
  expect window.readings("Mine")?.ends_with(" {beyond}") == true
  for words in ["diffraction", "harder putt", "too wide for the gap", "so tight it spreads"] {
    expect window.shows(words)
  }

  expect not window.shows("fits through better")
}

test "it says which slit is closed: on the tee, under way, after a miss and after a hit" {
  (keys, words) = each(("4s", "The upper slit is closed."), ("4ss", "The lower slit is closed."))
  var window = Window.new()
  window.session.resize((80, each(16, 24)))
  for more in [keys, " ", "m", forward(120)] {
    window.press(more)
    expect window.shows(words) and not window.shows("…")
  }

  hit_next()
  window.press("m")
  expect window.shows("In the hole!") and window.shows(words)
  window.press("4sss")
  expect not window.shows("closed")
}

test "a closed slit, a refusal and a miss share the two rows" {
  slit = "The lower slit is closed."
  missed = "Miss. You measured at 0.00%. {slit}"
  emptied = "That emptied the cup and scaled the rest of the wave back up to 100%."
  var window = Window.after("4ss{putt(0)}")
  for (key, first, second) in [
    (",", "It can go no further back: this is the start of the putt.", slit),
    ("m", missed, emptied),
    (",", missed, "It can go no further back: a measurement can't be undone."),
    (".", missed, emptied),
  ] {
    window.press(key)
    rows = window.text().lines()
    expect rows[21].trim_end() == first and rows[22].trim_end() == second
  }
}
