// The lab's numbers, its line, its kept putt and its layout. These only press keys and read the
// screen. Its profiles and graphs are in charts.tests.
import colors { ColorSupport }
import ./helpers {
  Window, forward, hit_next, in_the_tunnel_cup, miss_next, off_resonance, one_slit_against_two,
  putt, right, strength_9, tick, up,
}

test "l opens and closes the lab, which starts closed, and play goes on while it's open" {
  var window = Window.new()
  closed = window.text()
  expect not closed.contains("Beyond")
  window.press("ll")
  expect window.text() == closed

  window.press("l ")
  for moment in 1..=3 {
    window.session.advance(tick)
    expect window.number_after("Moment") == moment
  }
}

test "on each tee the moment is 0, nothing is beyond, and the line is behind the last wall" {
  var window = Window.after("l")
  for index, line in [80, 78, 66, 64, 70, 71, 94, 80, 80] {
    window.press("{index + 1}")
    expect window.number_after("Moment") == 0
    expect window.readings("Mine") == "0.00% 0.00%"
    expect window.number_after("Line at") == line
  }
}

test "the line moves a cell at a time and stops at the rails, and nothing else changes" {
  var window = Window.after("{strength_9}{putt(54)}")
  for (keys, line, beyond) in [
    ("l", 80, "52.17%"),
    ("[", 79, "58.46%"),
    ("]]", 81, "45.84%"),
    ("[".repeat(90), 2, "100.00%"),
    ("]".repeat(170), 158, "0.00%"),
  ] {
    window.press(keys)
    expect window.number_after("Line at") == line
    expect window.readings("Mine") == "0.05% {beyond}" and window.odds() == "0.05%"
    expect window.number_after("Moment") == 54 and window.shows("Strokes 0")
  }
}

test "the line's label moves to the arrow's left when there's no room on its right" {
  var window = Window.after("l")
  expect window.shows("▼ Line at 80")
  window.press("]".repeat(78))
  expect window.shows("Line at 158 ▼")
}

test "[ and ] open the lab as they move the line" {
  (key, line) = each(("[", 79), ("]", 81))
  var window = Window.after(key)
  expect window.number_after("Line at") == line
}

test "r and s restart the moment and leave the line, and going to a hole resets it" {
  var window = Window.after("4]]{putt(5)}{each("r", "s")}")
  expect window.number_after("Moment") == 0 and window.number_after("Line at") == 66
  window.press("4")
  expect window.number_after("Line at") == 64
}

test "one slit against two, with color or without, at 80 by 24 and 80 by 16, until x" {
  var window = Window.after(one_slit_against_two, each(ColorSupport.true_color, :no_color))
  for rows in [24, 16, 24] {
    window.session.resize((80, rows))
    expect window.shows("The upper slit is closed.") and window.odds() == "10.92%"
    expect window.number_after("Moment") == 88
    expect window.readings("Mine") == "10.92% 27.48%"
    expect window.readings("Kept") == "21.08% 55.24%"
    for words in ["aim 0°", "strength 9, spread 8", "both slits open"] {
      expect window.shows(words)
    }

    [opening] = window.openings() else panic("just one slit is open")
    expect opening.start >= window.plan().size / 2
  }

  window.press("x")
  expect not window.shows("Kept") and window.shows("Paused")
  expect window.number_after("Moment") == 88 and window.odds() == "10.92%"
}

test "strength 9 against 7, at two lines, and what r and 6 leave" {
  var window = Window.after(off_resonance)
  expect window.readings("Mine") == "3.17% 24.79%"
  expect window.shows("peak  18.46%") and window.number_after("Peak at moment") == 75
  expect window.readings("Kept") == "44.20% 71.16%"
  expect window.shows("strength 7, spread 8")

  window.press("]".repeat(29))
  expect window.readings("Mine") == "3.17% 24.64%"
  expect window.readings("Kept") == "44.20% 36.13%"

  window.press("r")
  expect window.number_after("Moment") == 0 and window.number_after("Line at") == 100
  expect window.readings("Kept") == "0.00% 0.00%"

  window.press("6")
  expect window.number_after("Line at") == 71 and not window.shows("Kept")
}

test "a miss collapses my wave, and the kept putt rolls on unmeasured" {
  var window = Window.after(in_the_tunnel_cup)
  for name in ["Mine", "Kept"] { expect window.readings(name) == "27.22% 34.27%" }
  miss_next()
  window.press("m")
  expect window.shows("Strokes 1") and window.readings("Mine") == "0.00% 9.69%"
  expect window.readings("Kept") == "27.22% 34.27%"

  window.press(forward(10))
  expect window.shows("Mine   0.97%") and window.shows("Kept  15.86%")
  expect window.shows("peak  28.04%") and window.number_after("Peak at moment") == 73
}

test "after a hit both putts stop, and k does nothing, not even open the lab" {
  var window = Window.after(in_the_tunnel_cup)
  hit_next()
  window.press("m. .")
  window.session.advance(1s)
  expect window.readings("Mine") == "100.00% 100.00%"
  expect window.readings("Kept") == "27.22% 34.27%"
  expect window.number_after("Moment") == 76

  for _ in 0..2 {
    before = window.look().runs()
    window.press("k")
    expect window.look().runs() == before
    window.press("l")
  }
}

test "k goes back to the tee with my strokes, and replaces the putt that was kept" {
  var window = Window.after("4k{up}ss{right}{putt(3)}mlk")
  expect window.number_after("Moment") == 0 and window.shows("Space putt")
  for words in ["Strokes 1", "aim -2°", "strength 6, spread 6", "lower slit closed"] {
    expect window.shows(words)
  }
}

test "a lab that's opened partway shows just what it would have" {
  play = "{putt(70)}m{forward(10)}"
  miss_next(times: 2)
  var open = Window.after("5{strength_9}k+{play}"), closed = Window.after("5{strength_9}kl+{play}l")
  expect closed.look().runs() == open.look().runs()
}

test "the graphs give way first, then the profiles, and from 80 by 16 up never the numbers" {
  var window = Window.after("4{right}ks{putt(1)}", :no_color)
  numbers = ["Moment 1", "Peak at moment 0", "Line at 64", "aim -2°", "both slits open"]
  var seen = Set<(Bool, Bool, Bool)>()
  for rows in 5..=26 {
    for columns in 40..=84 by 4 {
      window.session.resize((columns, rows))
      screen = window.text()
      has_graphs = screen.contains("Mine in cup") and screen.contains("Kept in cup")
      has_numbers = numbers.all(words => screen.contains(words))
      seen.add((has_graphs, screen.contains("└"), has_numbers))
      if columns >= 80 and rows >= 16 { expect has_numbers }
      if columns >= 80 and rows >= 24 { expect has_graphs }
    }
  }

  expect seen == Set.of(List.filled_by(4, gone => (gone < 1, gone < 2, gone < 3)))
}

test "at 46 columns there's no room for the lab, and at 47 there's room for its numbers" {
  var window = Window.after("l")
  window.session.resize((46, 24))
  expect window.text().lines()[1].trim_end() == "No room for the lab"
  expect window.plan()[0].size == 46 and not window.shows("Moment")

  window.session.resize((47, 24))
  expect window.number_after("Moment") == 0 and window.number_after("Line at") == 80
  expect window.readings("Mine") == "0.00% 0.00%"
  expect not window.shows("└") and not window.shows("Mine in cup")
}
