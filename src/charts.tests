// The lab's profiles and graphs, as they're read off the screen.
import colors { ColorSupport }
import ./helpers {
  Window, forward, in_the_tunnel_cup, miss_next, off_resonance, one_slit_against_two, putt,
}

// Returns the length of each of a putt's bars, from the top, in eighths of a character.
fn Window.bars(edit self, name: Str) -> List<Int> {
  rows = @text().lines()
  heading = rows.find_where(row => row.contains("▼")) else panic("there's no arrow")
  axis = rows[heading].cut_text(name).0.char_count() - 1
  blocks = "▏▎▍▌▋▊▉█".char_list()
  var lengths = List<Int>()
  for row in rows[heading + 1..] {
    characters = row.char_list()
    if characters[axis] != '│' { break }
    var length = 0
    for character in characters[axis + 1..] { length += 1 + (blocks.find(character) else break) }
    lengths.push(length)
  }

  lengths
}

fn count_humps(take lengths: List<Int>) -> Int {
  lengths.dedup()
  padded = [0] + lengths + [0]
  List
    .filled_by(lengths.size, at => at)
    .count(at => padded[at + 1] > max(padded[at], padded[at + 2]))
}

test "two slits' profile has three humps, and one slit's has one, with color or without" {
  var window = Window.after(one_slit_against_two, each(ColorSupport.true_color, :no_color))
  (mine, kept) = (window.bars("Mine"), window.bars("Kept"))
  expect mine.size == 16 and kept.size == 16 and window.plan().size == 2 * 16
  expect count_humps(kept) == 3 and kept[8] == kept.max()
  expect count_humps(mine) == 1 and (mine.find(mine.max() else 0) else 0) > 8
  expect kept[8] > 2 * mine[8] and kept[7] > 2 * mine[7]
  expect kept[9] < min(kept[8], kept[10]) and mine[9] > kept[9]  // This is its dark band.
}

test "read by their labeled scale, each putt's bars add up to its Beyond" {
  var window = Window.after(one_slit_against_two)
  expect window.shows("└───10%└───10%")
  for (name, beyond) in [("Mine", 2748), ("Kept", 5524)] {
    // Six characters are 10%, and each of the 16 bars is rounded to an eighth of one.
    expect (window.bars(name).sum() * 1000 - beyond * 48).abs() <= 8 * 1000
  }
}

test "in any window the bars are level with the green's rows" {
  var window = Window.after(one_slit_against_two, :no_color)
  window.session.resize(each((80, 16), (80, 24), (80, 60), (200, 20), (240, 70)))
  rows = window.text().lines()
  beside = rows[1..rows.size - 4]
  left_rail = beside.filter_map(row => row.char_list().find('█')).min()
  for row in beside {
    expect (row.char_list().find('█') == left_rail) == row.contains("│")
  }
}

test "strength 7's graph rises over twice as high as 9's, on one scale, until r restarts them" {
  var window = Window.after(off_resonance, each(ColorSupport.true_color, :no_color))
  (mine, kept) = (window.graph("Mine"), window.graph("Kept"))
  expect mine.scale == "0-50%" and kept.scale == "0-50%" and window.shows("moments")

  // Three rows are 50%, so these are 18.46% at moment 75 and 44.20% at 98.
  expect mine.heights.max() == 9 and mine.heights[7] == 9
  expect kept.heights.max() == 21 and kept.heights[9] == 21
  expect kept.heights[10..].sum() == 0

  window.press("r")
  for name in ["Mine", "Kept"] { expect window.graph(name).heights.sum() == 0 }
}

test "my graph marks each miss, and they move left once it holds 200 moments" {
  var window = Window.after(in_the_tunnel_cup)
  miss_next(times: 3)
  window.press("m{forward(10)}")
  expect window.graph("Mine").axis == "───────x────────────"
  expect window.graph("Kept").axis == "────────────────────"
  expect window.shows("0   miss at 76   199")

  window.press("m.m")
  expect window.graph("Mine").axis == "───────x2───────────"
  window.press(forward(188))
  expect window.graph("Mine").axis == "x2──────────────────"
  window.press(".")
  expect window.graph("Mine").axis == "xx──────────────────"
  expect window.shows("77  miss at 87   276")
}

test "a column counts up to nine misses, and then shows a plus" {
  var window = Window.after("l{putt(0)}")
  for (misses, mark) in [(9, "9"), (1, "+")] {
    window.press("m".repeat(misses))
    expect window.graph("Mine").axis == "{mark}{"─".repeat(19)}"
    rows = window.text().lines()
    axis = rows.find_where(row => row.contains("{mark}─")) else panic("it has no axis")
    expect rows[axis + 1].contains(" miss at 0 ")
  }
}
