// These use the lab as a student would. They only press keys and read the screen.
import colors { ColorSupport }
import ./helpers {
  Window, forward, hit_next, in_the_tunnel_cup, miss_next, off_resonance, one_slit_against_two,
  putt, right, strength_9, tick, up,
}

test "l opens and closes the lab, which starts closed, and play goes on while it's open" {
  var window = Window.new()
  closed = window.text()
  expect not closed.contains("Beyond")
  window.press("ll")
  expect window.text() == closed

  window.press("l ")
  for moment in 1..=3 {
    window.session.advance(tick)
    expect window.number_after("Moment") == moment
  }
}

test "on each tee the moment is 0, nothing is beyond, and the line is behind the last wall" {
  var window = Window.after("l")
  for index, line in [80, 78, 66, 64, 70, 71, 94, 80, 80] {
    window.press("{index + 1}")
    expect window.number_after("Moment") == 0
    expect window.readings("Mine") == "0.00% 0.00%"
    expect window.number_after("Line at") == line
  }
}

test "the line moves a cell at a time and stops at the rails, and nothing else changes" {
  var window = Window.after("{strength_9}{putt(54)}")
  for (keys, line, beyond) in [
    ("l", 80, "52.17%"),
    ("[", 79, "58.46%"),
    ("]]", 81, "45.84%"),
    ("[".repeat(90), 2, "100.00%"),
    ("]".repeat(170), 158, "0.00%"),
  ] {
    window.press(keys)
    expect window.number_after("Line at") == line
    expect window.readings("Mine") == "0.05% {beyond}" and window.odds() == "0.05%"
    expect window.number_after("Moment") == 54 and window.shows("Strokes 0")
  }
}

test "[ and ] open the lab as they move the line" {
  (key, line) = each(("[", 79), ("]", 81))
  var window = Window.after(key)
  expect window.number_after("Line at") == line
}

test "r and s restart the moment and leave the line, and going to a hole resets it" {
  var window = Window.after("4]]{putt(5)}{each("r", "s")}")
  expect window.number_after("Moment") == 0 and window.number_after("Line at") == 66
  window.press("4")
  expect window.number_after("Line at") == 64
}

test "one slit against two, with color or without, at 80 by 24 and 80 by 16, until x" {
  var window = Window.after(one_slit_against_two, each(ColorSupport.true_color, :no_color))
  for rows in [24, 16, 24] {
    window.session.resize((80, rows))
    expect window.shows("The upper slit is closed.") and window.odds() == "10.92%"
    expect window.number_after("Moment") == 88
    expect window.readings("Mine") == "10.92% 27.48%"
    expect window.readings("Kept") == "21.08% 55.24%"
    for words in ["aim 0°", "strength 9, spread 8", "both slits open"] {
      expect window.shows(words)
    }

    [opening] = window.openings() else panic("just one slit is open")
    expect opening.start >= window.plan().size / 2
  }

  window.press("x")
  expect not window.shows("Kept") and window.shows("Paused")
  expect window.number_after("Moment") == 88 and window.odds() == "10.92%"
}

test "strength 9 against 7, at two lines, and what r and 6 leave" {
  var window = Window.after(off_resonance)
  expect window.readings("Mine") == "3.17% 24.79%"
  expect window.shows("peak  18.46%") and window.number_after("Peak at moment") == 75
  expect window.readings("Kept") == "44.20% 71.16%"
  expect window.shows("strength 7, spread 8")

  window.press("]".repeat(29))
  expect window.readings("Mine") == "3.17% 24.64%"
  expect window.readings("Kept") == "44.20% 36.13%"

  window.press("r")
  expect window.number_after("Moment") == 0 and window.number_after("Line at") == 100
  expect window.readings("Kept") == "0.00% 0.00%"

  window.press("6")
  expect window.number_after("Line at") == 71 and not window.shows("Kept")
}

test "a miss collapses my wave, and the kept putt rolls on unmeasured" {
  var window = Window.after(in_the_tunnel_cup)
  for name in ["Mine", "Kept"] { expect window.readings(name) == "27.22% 34.27%" }
  miss_next()
  window.press("m")
  expect window.shows("Strokes 1") and window.readings("Mine") == "0.00% 9.69%"
  expect window.readings("Kept") == "27.22% 34.27%"

  window.press(forward(10))
  expect window.shows("Mine   0.97%") and window.shows("Kept  15.86%")
  expect window.shows("peak  28.04%") and window.number_after("Peak at moment") == 73
}

test "after a hit both putts stop, and k does nothing, not even open the lab" {
  var window = Window.after(in_the_tunnel_cup)
  hit_next()
  window.press("m. .")
  window.session.advance(1s)
  expect window.readings("Mine") == "100.00% 100.00%"
  expect window.readings("Kept") == "27.22% 34.27%"
  expect window.number_after("Moment") == 76

  for _ in 0..2 {
    before = window.look().runs()
    window.press("k")
    expect window.look().runs() == before
    window.press("l")
  }
}

test "k goes back to the tee with my strokes, and replaces the putt that was kept" {
  var window = Window.after("4k{up}ss{right}{putt(3)}mlk")
  expect window.number_after("Moment") == 0 and window.shows("Space putt")
  for words in ["Strokes 1", "aim -2°", "strength 6, spread 6", "lower slit closed"] {
    expect window.shows(words)
  }
}

test "a lab that's opened partway shows just what it would have" {
  play = "{putt(70)}m{forward(10)}"
  miss_next(times: 2)
  var open = Window.after("5{strength_9}k+{play}"), closed = Window.after("5{strength_9}kl+{play}l")
  expect closed.look().runs() == open.look().runs()
}

// Returns the length of each of a putt's bars, from the top, in eighths of a character.
fn bars(edit window: Window, name: Str) -> List<Int> {
  rows = window.text().lines()
  heading = rows.find_where(row => row.contains("▼")) else panic("there's no arrow")
  axis = rows[heading].cut_text(name).0.char_count() - 1
  blocks = "▏▎▍▌▋▊▉█".char_list()
  var lengths = List<Int>()
  for row in rows[heading + 1..] {
    characters = row.char_list()
    if characters[axis] != '│' { break }
    var length = 0
    for character in characters[axis + 1..] { length += 1 + (blocks.find(character) else break) }
    lengths.push(length)
  }

  lengths
}

fn count_humps(take lengths: List<Int>) -> Int {
  lengths.dedup()
  padded = [0] + lengths + [0]
  List
    .filled_by(lengths.size, at => at)
    .count(at => padded[at + 1] > max(padded[at], padded[at + 2]))
}

test "two slits' profile has three humps, and one slit's has one, with color or without" {
  var window = Window.after(one_slit_against_two, each(ColorSupport.true_color, :no_color))
  (mine, kept) = (bars(edit window, "Mine"), bars(edit window, "Kept"))
  expect mine.size == 16 and kept.size == 16 and window.plan().size == 2 * 16
  expect count_humps(kept) == 3 and kept[8] == kept.max()
  expect count_humps(mine) == 1 and (mine.find(mine.max() else 0) else 0) > 8
  expect kept[8] > 2 * mine[8] and kept[7] > 2 * mine[7]
  expect kept[9] < min(kept[8], kept[10]) and mine[9] > kept[9]  // This is its dark band.
}

test "read by their labeled scale, each putt's bars add up to its Beyond" {
  var window = Window.after(one_slit_against_two)
  expect window.shows("└───10%└───10%")
  for (name, beyond) in [("Mine", 2748), ("Kept", 5524)] {
    // Six characters are 10%, and each of the 16 bars is rounded to an eighth of one.
    expect (bars(edit window, name).sum() * 1000 - beyond * 48).abs() <= 8 * 1000
  }
}

test "in any window the bars are level with the green's rows" {
  var window = Window.after(one_slit_against_two, :no_color)
  window.session.resize(each((80, 16), (80, 24), (80, 60), (200, 20), (240, 70)))
  rows = window.text().lines()
  beside = rows[1..rows.size - 4]
  left_rail = beside.filter_map(row => row.char_list().find('█')).min()
  for row in beside {
    expect (row.char_list().find('█') == left_rail) == row.contains("│")
  }
}

test "strength 7's graph rises over twice as high as 9's, on one scale, until r restarts them" {
  var window = Window.after(off_resonance, each(ColorSupport.true_color, :no_color))
  (mine, kept) = (window.graph("Mine"), window.graph("Kept"))
  expect mine.scale == "0-50%" and kept.scale == "0-50%" and window.shows("moments")

  // Three rows are 50%, so these are 18.46% at moment 75 and 44.20% at 98.
  expect mine.heights.max() == 9 and mine.heights[7] == 9
  expect kept.heights.max() == 21 and kept.heights[9] == 21
  expect kept.heights[10..].sum() == 0

  window.press("r")
  for name in ["Mine", "Kept"] { expect window.graph(name).heights.sum() == 0 }
}

test "my graph marks each miss, and they move left once it holds 200 moments" {
  var window = Window.after(in_the_tunnel_cup)
  miss_next(times: 3)
  window.press("m{forward(10)}")
  expect window.graph("Mine").axis == "───────x────────────"
  expect window.graph("Kept").axis == "────────────────────"
  expect window.shows("0   miss at 76   199")

  window.press("m.m")
  expect window.graph("Mine").axis == "───────x2───────────"
  window.press(forward(188))
  expect window.graph("Mine").axis == "x2──────────────────"
  window.press(".")
  expect window.graph("Mine").axis == "xx──────────────────"
  expect window.shows("77  miss at 87   276")
}

test "the graphs give way first, then the profiles, and from 80 by 16 up never the numbers" {
  var window = Window.after("4{right}ks{putt(1)}", :no_color)
  numbers = ["Moment 1", "Peak at moment 0", "Line at 64", "aim -2°", "both slits open"]
  var seen = Set<(Bool, Bool, Bool)>()
  for rows in 5..=26 {
    for columns in 40..=84 by 4 {
      window.session.resize((columns, rows))
      screen = window.text()
      has_graphs = screen.contains("Mine in cup") and screen.contains("Kept in cup")
      has_numbers = numbers.all(words => screen.contains(words))
      seen.add((has_graphs, screen.contains("└"), has_numbers))
      if columns >= 80 and rows >= 16 { expect has_numbers }
      if columns >= 80 and rows >= 24 { expect has_graphs }
    }
  }

  expect seen == Set.of(List.filled_by(4, gone => (gone < 1, gone < 2, gone < 3)))
}

test "hole 3's note agrees with the lab, where spread 5 gets through better than 3 or 9" {
  (keys, beyond) = each(("---", "48.28%"), ("-", "58.21%"), ("+++", "45.70%"))
  var window = Window.after("l3{keys}{putt(150)}")
  expect window.readings("Mine")?.ends_with(" {beyond}") == true
  for words in ["diffraction", "harder putt", "too wide for the gap", "so tight it spreads"] {
    expect window.shows(words)
  }

  expect not window.shows("fits through better")
}
