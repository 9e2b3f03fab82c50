// What the tests share: keys to press, luck for a measurement, and a Window to play in and read.
import colors { ColorSupport }
import extra/term_ui as ui
import extra/tui { Frame }
import ./app { App }
import ./palette { Pixel }
import ./view

// Keys

pub const up = "\x1b[A"
pub const down = "\x1b[B"
pub const right = "\x1b[C"
pub const left = "\x1b[D"
pub const enter = "\r"
pub const page_down = "\x1b[6~"

// From the usual strength of 5.
pub const strength_9 = up.repeat(4)

pub fn forward(moments: Int) -> Text { ".".repeat(moments) }

pub fn back(moments: Int) -> Text { ",".repeat(moments) }

// Putts, and pauses so many moments later.
pub fn putt(moments: Int) -> Text { "  {forward(moments)}" }

// Two slits are kept, and mine has the upper one closed.
pub const one_slit_against_two = "4{strength_9}++ks{putt(88)}"

// Strength 7 is kept, and mine is 9.
pub const off_resonance = "6{up}{up}++k{up}{up}{putt(98)}"

// Both putts are the same, and most of what has tunneled is in the cup.
pub const in_the_tunnel_cup = "5{strength_9}k{putt(76)}"

// Luck

// The first wins at any odds but 0.00%, and the second loses at any but 100.00%.
pub const winning_ticket = 0
pub const losing_ticket = 9999

pub fn hit_next() { Random.below.answer_next(winning_ticket) }

pub fn miss_next(times: Int = 1) {
  for _ in 0..times { Random.below.answer_next(losing_ticket) }
}

// Playing

// How long a moment lasts. It's written out, so that the program's own constant can't move it.
pub const tick = 33ms

// The game in a window with no terminal.
pub data Window { session: ui.Session, app: App, support: ColorSupport }

pub fn Window.new(size: (Int, Int) = (80, 24), support: ColorSupport = :true_color) -> Window {
  Window { session: ui.Session.new(size), app: App.new(), support }
}

// Returns a window of 80 by 24 in which these keys have been pressed.
pub fn Window.after(keys: Str, support: ColorSupport = :true_color) -> Window {
  var window = Window.new(support: support)
  window.press(keys)
  window
}

// Paints the screen, which is when any tick that's due takes effect.
pub fn Window.look(edit self) -> Frame {
  @session.render((edit provider) => with ui.View = edit provider {
    view.show(edit @app, @support, is_painting: false)
  })
}

pub fn Window.press(edit self, keys: Str) {
  @session.advance(1ms)
  @session.send_keys(keys)
  _ = @look()
}

// Esc can't go among other keys, since its byte also starts an arrow's code.
pub fn Window.press_escape(edit self) { @session.send_event(:key(:escape, :plain)) }

// Lets the clock tick so many times, and paints each.
pub fn Window.wait(edit self, ticks: Int) {
  for _ in 0..ticks {
    @session.advance(tick)
    _ = @look()
  }
}

// Rolls the putt on until it has a chance, and then hits.
pub fn Window.sink(edit self) {
  @app.game.play.roll()
  while @app.game.play.chance() == 0 { @app.game.play.tick() }
  hit_next()
  @press("m")
}

// Reading words and numbers

pub fn Window.text(edit self) -> Text { @look().text() }

pub fn Window.shows(edit self, words: Str) -> Bool { @text().contains(words) }

pub fn word_after(screen: Str, label: Str) -> Text {
  (_, some(rest)) = screen.cut_text(label) else panic("the screen lacks {label}")
  rest.words().first() else panic("nothing follows {label}")
}

pub fn Window.number_after(edit self, label: Str) -> Int? { word_after(@text(), label).to_int() }

// The odds on the meter, as they're written.
pub fn Window.odds(edit self) -> Text { word_after(@text(), "In the cup") }

pub fn hundredths(percent: Str) -> Int {
  percent.replace(".", "").trim_suffix("%").to_int() else panic("not a number")
}

// Expects the meter's number, bar and peak to be these, in a window that's 80 columns wide.
pub fn expect_meter(screen: Str, chance: Int, peak: Int) {
  row = screen.lines().first_where(line => line.starts_with("In the cup")) else panic("no meter")
  expect hundredths(word_after(row, "In the cup")) == chance
  expect hundredths(row.words().last() else panic("no peak")) == peak

  // The bar has 48 columns, and is rounded down to an eighth of one.
  blocks = "▏▎▍▌▋▊▉█".char_list()
  eighths = row.char_list().sum(char => (blocks.find(char) else -1) + 1)
  expect eighths == chance * 48 * 8 / 10_000
}

// Returns the chance in the cup and Beyond, from the row of the lab's table that has this name.
pub fn Window.readings(edit self, name: Str) -> Text? {
  for line in @text().lines() {
    if line.words().list().last_items(3) is [first, in_cup, beyond]
        and first == name
        and in_cup.ends_with("%") {
      return "{in_cup} {beyond}"
    }
  }

  none
}

// A graph as it's drawn: its label for the scale, each column's height in eighths, and its axis.
pub data Graph { scale: Text, heights: List<Int>, axis: Text }

// The window has to be 80 columns wide.
pub fn Window.graph(edit self, name: Str) -> Graph {
  rows = @text().lines().map(line => line.pad_end(80).char_list())
  panel = rows.map(row => row[60..].map(character => "{character}").join(""))
  title = panel.find_where(row => row.starts_with("{name} in cup, ")) else panic("it has no graph")
  scale = panel[title].words().last() else panic("it has no scale")
  blocks = "▁▂▃▄▅▆▇█".char_list()
  var heights = List.filled(20, 0)
  for row in panel[title + 1..] {
    if row.contains("─") { return Graph { scale, heights, axis: row } }
    for x, character in row.char_list() { heights[x] += 1 + (blocks.find(character) else -1) }
  }

  panic("it has no axis")
}

// Reading colors

// The upper or the lower half of a character. A "▀" has its color above and its background below.
pub data Half { character: Char, color: tui.Color }

// Returns two rows of halves for each row of characters.
pub fn halves(frame: Frame) -> List<List<Half>> {
  var rows = List<List<Half>>()
  for runs in frame.runs() {
    var upper = List<Half>(), lower = List<Half>()
    for run in runs {
      for character in run.text.chars {
        upper.push(Half { character, color: run.style.color })
        lower.push(Half { character, color: run.style.background })
      }
    }

    rows.push(upper)
    rows.push(lower)
  }

  rows
}

pub fn color_of(pixel: Pixel, support: ColorSupport = :true_color) -> tui.Color {
  palette.stacked(pixel, pixel, support).style.color
}

pub fn lightness(color: tui.Color) -> Int {
  :rgb(red, green, blue) = color else panic("it isn't a true color")
  2 * Int(red) + 7 * Int(green) + Int(blue)
}

// Reading the green

// What stands at one place on the green. The cup, the slopes and the aiming dots count as open.
pub type Seen = open | barrier | wall

// A list of rows.
pub type Plan = List<List<Seen>>

const wall_color = color_of(Pixel { surface: :wall, glow: 0 })

const barrier_colors =
  List.filled_by(palette.brightest + 1, glow => color_of(Pixel { surface: :barrier, glow }))

fn seen_in(half: Half) -> Seen {
  match half.character {
    '▀' if half.color == wall_color => :wall
    '▀' if barrier_colors.has(half.color) => :barrier
    '█' => :wall
    '▒' => :barrier
    else => :open
  }
}

// Reads the picture from rail to rail, as two rows for each row of characters.
pub fn Window.plan(edit self) -> Plan {
  frame = @look()

  // The header is one row, and the meter and what's under it are four.
  screen = halves(frame)[2..2 * (frame.rows - 4)].map(row => row.map(half => seen_in(half)))

  // The lab's bars look like wall, but they're to the right of the top rail's end.
  left_rail = screen.filter_map(row => row.find(:wall)).min() else panic("there's no picture")
  rows = screen.filter(row => row.get(left_rail) == :wall)
  top_rail = stretches(rows[0], :wall)[0]
  rows.map(row => copy row[top_rail.start..top_rail.end])
}

pub data Stretch { start: Int, end: Int }

// Returns each unbroken stretch of one thing along a line.
pub fn stretches(line: [Seen], wanted: Seen) -> List<Stretch> {
  var found = List<Stretch>()
  for at, seen in line {
    if seen != wanted { continue }
    if at > 0 and line[at - 1] == wanted {
      found[found.size - 1].end += 1
    } else {
      found.push(Stretch { start: at, end: at + 1 })
    }
  }

  found
}

// Returns the rows of each opening in the wall that stands across hole 3 or 4.
pub fn Window.openings(edit self) -> List<Stretch> {
  plan = @plan()
  by_the_rail = plan.first_where(row => row.has(:open)) else panic("it's all wall")
  [_, wall, _] = stretches(by_the_rail, :wall) else panic("there's one wall between the rails")
  stretches(plan.map(row => row[wall.start]), :open)
}
