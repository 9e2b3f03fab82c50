// These check that windows of every size and color show the hole that's being played. They only
// press keys and read the screen.
import colors { ColorSupport }
import ./course
import ./green
import ./helpers {
  Plan, Seen, Stretch, Window, down, forward, left, putt, strength_9, stretches, up,
}
import ./odds
import ./play { Play }

test "without color at 80 by 18, hole 4 has two openings, and s closes each in turn" {
  var window = Window.new((80, 18), :no_color)
  window.press("4")
  both = window.openings()
  expect both.size == 2 and both[0].end < both[1].start
  for open in [both[1..], both[..1], both[..]] {
    window.press("s")
    expect window.openings() == open
  }
}

test "a closed slit is drawn as wall, and an open one isn't" {
  var window = Window.after("4", :no_color)
  for closed in [(false, false), (true, false), (false, true), (false, false)] {
    rows = window.text().lines().map(line => line.char_list())
    expect (rows[8][31] == '█', rows[12][31] == '█') == closed
    window.press("s")
  }
}

test "without color at 80 by 17, hole 3 has one opening, level with the cup" {
  var window = Window.new((80, 17), :no_color)
  window.press("3")
  openings = window.openings()
  expect openings.size == 1

  rows = window.text().lines()[1..13].map(line => line.contains("O"))
  top = rows.find(true) else panic("there's no cup")
  bottom = rows.find_last_where(has_rim => has_rim) else panic("there's no cup")
  expect openings[0].start + openings[0].end == 2 * (top + bottom + 1)
}

test "without color at 80 by 18, both slits still show as the wave goes through them" {
  var window = Window.new((80, 18), :no_color)
  window.press("4{strength_9}++{putt(88)}")
  expect window.odds() == "21.08%"
  expect window.openings().size == 2
}

// Returns the columns of each barrier, which have to be the same from rail to rail.
fn Window.barriers(edit self) -> List<Stretch> {
  rows = @plan().filter(row => row.has(:open))
  expect rows.all(row => row == rows[0])
  stretches(rows[0], :barrier)
}

fn Stretch.size(self) -> Int { @end - @start }

test "hole 6 has two equal barriers, with green between them" {
  size = each((95, 30), (102, 30), (120, 22), (80, 17))
  var window = Window.new(size, each(ColorSupport.true_color, :no_color))
  window.press("6  ")
  barriers = window.barriers()
  expect barriers.size == 2 and barriers[0].size() == barriers[1].size()
}

test "hole 6 has the same odds in two windows, and after one shrinks and is restored" {
  size = each((95, 30), (80, 24))
  var window = Window.new(size, each(ColorSupport.true_color, :no_color))
  window.press("6{up}{up}++{putt(98)}")
  expect window.odds() == "44.20%"

  for next_size in [(40, 10), size] {
    window.session.resize(next_size)
    window.session.advance(1s)
    expect window.odds() == "44.20%"
  }

  screen = window.text()
  expect screen.contains("Paused") and screen.contains("Strokes 0")
  expect window.barriers().size == 2
}

fn spaces_between(barriers: [Stretch]) -> List<Int> {
  List.filled_by(max(barriers.size - 1, 0), at => barriers[at + 1].start - barriers[at].end)
}

test "hole 7 has six equal ridges, evenly spaced" {
  var window = Window.new((each(90, 100, 110), 35), each(ColorSupport.true_color, :no_color))
  window.press("7  ")
  ridges = window.barriers()
  expect ridges.map(ridge => ridge.size()) == List.filled(6, ridges[0].size())
  spaces = spaces_between(ridges).sorted()
  expect spaces[4] - spaces[0] <= 1
}

// Each green that can be played, as a hole's index and the slit that's closed.
const greens: List<(Int, Int?)> =
  List.filled_by(course.holes.size, index => (index, none)) + [(3, 0), (3, 1)]

// Goes to a green, and pauses just after the putt. Returns the cells that the wave rolls on.
fn Window.go_to(edit self, index: Int, closed_slit: Int?) -> Plan {
  @press("{index + 1}{"s".repeat((closed_slit else -1) + 1)}  ")
  terrain = course.holes[index].green(closed_slit).terrain
  List.filled_by(green.depth, row => List.filled_by(green.width, column => {
    match terrain[green.cell_at(column, row)] {
      :wall => Seen.wall
      :barrier(_) => Seen.barrier
      :grass(_) => Seen.open
    }
  }))
}

fn transposed(plan: Plan) -> Plan { List.filled_by(plan[0].size, x => plan.map(row => row[x])) }

fn without_repeats<T: Equal>(take items: List<T>) -> List<T> {
  items.dedup()
  items
}

// What's left when every stretch of wall, barrier or green is one cell wide and one cell tall.
fn outline(plan: Plan) -> Plan { without_repeats(transposed(without_repeats(plan))) }

// Returns the rows that differ from the one above.
fn edges(plan: Plan) -> List<Int> {
  List.filled_by(plan.size - 1, row => row + 1).filter(row => plan[row] != plan[row - 1])
}

// Whether it has the same edges between its rows, each within `leeway` rows of its true place.
fn has_edges_of(shown: Plan, truth: Plan, leeway: Int) -> Bool {
  (drawn, real) = (edges(shown), edges(truth))
  drawn.size == real.size and List.filled_by(real.size, at => at).all(at => {
    (drawn[at] * truth.size - real[at] * shown.size).abs() <= leeway * truth.size
  })
}

// Expects any two sizes that are truly equal to be drawn within `leeway` of each other.
fn expect_alike(drawn: [Int], real: [Int], leeway: Int) {
  for a in 0..real.size {
    for b in 0..a {
      if real[a] == real[b] { expect (drawn[a] - drawn[b]).abs() <= leeway }
    }
  }
}

// `leeway` is how many characters an edge may be from its true place.
fn Window.expect_to_show(edit self, truth: Plan, size: (Int, Int), leeway: Int = 1) {
  @session.resize(size)
  shown = @plan()
  expect outline(shown) == outline(truth)
  expect has_edges_of(shown, truth, 2 * leeway)
  expect has_edges_of(transposed(shown), transposed(truth), leeway)

  drawn = stretches(shown[shown.size / 2], :barrier)
  real = stretches(truth[truth.size / 2], :barrier)
  expect_alike(drawn.map(it => it.size()), real.map(it => it.size()), leeway: 0)
  expect_alike(spaces_between(drawn), spaces_between(real), leeway: 1)

  // Equal slits are drawn equal, and a gap that's level with the cup is drawn so.
  if truth == truth.reversed() { expect shown == shown.reversed() }
}

test "at every height from 16 rows, it shows the hole's openings and barriers, and no others" {
  set_time_limit(120s)
  (index, closed_slit) = greens[each(0..greens.size)]
  var window = Window.new((80, 24), each(ColorSupport.true_color, :no_color))
  truth = window.go_to(index, closed_slit)
  for rows in 16..=50 { window.expect_to_show(truth, (max(80, 3 * rows), rows)) }
}

test "at every width from 80 columns, it shows the hole's openings and barriers, and no others" {
  set_time_limit(120s)
  (index, closed_slit) = greens[each(0..greens.size)]
  var window = Window.new((80, 24), each(ColorSupport.true_color, :no_color))
  truth = window.go_to(index, closed_slit)

  // Each window is just tall enough for the picture to fill its width.
  for columns in 80..=180 {
    window.expect_to_show(truth, (columns, columns.ceil_div(6) + 5))
  }
}

type Columns = Int where 80 <= it <= 500
type Rows = Int where 16 <= it <= 140

test "any window of 80 by 16 or larger, with any colors, shows the hole as it is" (
  columns: Columns,
  rows: Rows,
  support: ColorSupport,
  choice: u8,
) {
  (index, closed_slit) = greens[choice % greens.size]
  var window = Window.new((80, 24), support)
  window.expect_to_show(window.go_to(index, closed_slit), (columns, rows))
}

type Sizes = List<(u8, u8)> where it.size <= 4

test "the odds are the same in any window, however small, with any colors" (
  sizes: Sizes,
  support: ColorSupport,
  choice: u8,
) {
  (index, closed_slit) = greens[choice % greens.size]
  var window = Window.new((80, 24), support)
  var model = Play.new(course.holes[index], closed_slit: closed_slit)
  _ = window.go_to(index, closed_slit)
  model.roll()
  for (columns, rows) in sizes {
    window.session.resize((columns, rows / 4))
    window.press(forward(40))
    for _ in 0..40 { model.step() }
    window.session.resize((80, 24))
    expect window.odds() == odds.percent(model.chance())
  }
}

test "a smaller window shows every opening and barrier, down to the sizes in README.md" {
  (index, closed_slit) = greens[each(0..greens.size)]
  (support, fewest_rows) = each((ColorSupport.true_color, 9), (:no_color, 12))
  var window = Window.new((80, 24), support)
  expected = outline(window.go_to(index, closed_slit))
  for rows in fewest_rows..=16 {
    for columns in 20..80 by 3 {
      window.session.resize((columns, rows))
      expect outline(window.plan()) == expected
    }
  }
}

test "a window that's too small for that still plays" {
  var window = Window.new((80, 24), each(ColorSupport.true_color, :no_color))
  window.press(each("4", "6", "7"))
  for rows in 0..12 {
    for columns in 0..20 {
      window.session.resize((columns, rows))
      _ = window.look()
    }
  }

  window.press(" m")
  window.session.resize((80, 24))
  expect window.shows("Strokes 1")
}

test "without color at 80 by 16, the wall between the slits shows on the tee" {
  var window = Window.new((80, 16), :no_color)
  window.press(each("4", "4l"))
  expect window.openings().size == 2
}

test "the aiming dots cover no wall, rail or barrier, at any strength" {
  (index, closed_slit) = greens[each(0..greens.size)]
  var window = Window.new((80, 16), each(ColorSupport.true_color, :no_color))
  _ = window.go_to(index, closed_slit)
  without_dots = window.plan()
  window.press("r{down.repeat(4)}")
  for _ in 1..=9 {
    expect window.plan() == without_dots
    window.press(up)
  }

  for _ in 0..18 {
    window.press(left.repeat(5))
    expect window.plan() == without_dots
  }
}

test "beside the lab, each small window from 80 by 16 shows the hole's openings and barriers" {
  set_time_limit(120s)
  (index, closed_slit) = greens[each(0..greens.size)]
  var window = Window.new((80, 24), each(ColorSupport.true_color, :no_color))
  truth = window.go_to(index, closed_slit)
  window.press("l")
  for rows in 16..=28 { window.expect_to_show(truth, (80, rows), leeway: 2) }
  for columns in 81..=110 { window.expect_to_show(truth, (columns, 24), leeway: 2) }
}

test "beside the lab, any larger window shows them too" (
  columns: Columns,
  rows: Rows,
  support: ColorSupport,
  choice: u8,
) {
  set_time_limit(120s)
  (index, closed_slit) = greens[choice % greens.size]
  var window = Window.new((80, 24), support)
  window.press("l")
  window.expect_to_show(window.go_to(index, closed_slit), (columns, rows), leeway: 2)
}

// Returns each column of the screen that has this character.
fn columns_with(screen: Str, wanted: Char) -> List<Int> {
  without_repeats(screen.lines().filter_map(line => line.char_list().find(wanted)))
}

test "wherever the line is, it's marked on its true side of each wall and barrier, and hides none" {
  set_time_limit(120s)
  (index, closed_slit) = greens[each(0, 1, 2, 3, 4, 5, 6, 9)]
  (size, support) = each(((80, 16), ColorSupport.no_color), ((80, 24), :true_color))
  var window = Window.new(size, support)
  cells = window.go_to(index, closed_slit)
  window.press("[".repeat(100))
  first_seen = window.plan()
  expect outline(first_seen) == outline(cells)

  // These are lists of columns, so their edges are where walls and barriers begin and end.
  (shown, truth) = (transposed(first_seen), transposed(cells))
  margin = window.text().lines()[8].skip(0, " ")
  for line in 2..=158 {
    screen = window.text()
    expect window.plan() == first_seen and screen.contains("Line at {line}")
    [arrow] = columns_with(screen, '▼') else panic("there's one arrow")
    band = edges(shown).count(edge => edge <= arrow - margin)
    expect edges(truth).count(edge => edge < line) <= band
    expect band <= edges(truth).count(edge => edge <= line)
    arrow_tip = F64(arrow - margin) + 0.5
    expect arrow_tip.is_near(F64(line * shown.size) / 160.0, 2.0)

    is_inside = truth[line - 1..=line].all(column => column[2..78].any(seen => seen != :open))
    expect columns_with(screen, '╎') == if is_inside { [] } else { [arrow] }
    window.press("]")
  }
}
