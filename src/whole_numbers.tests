// No part of the screen shows part of a number, however small the window and whatever is open.
import extra/term_ui as ui
import ./helpers { Window, miss_next, putt, right, strength_9 }
import ./meter
import ./odds

// Returns each stretch of characters that could be a number, or what's left of one.
fn numbers_in(text: Str) -> List<Text> {
  characters = text.replace("%.", "%").char_list()  // That period ends a sentence.
  spaced = characters.map(character => {
    if character.is_digit() or character is '.' | '%' | '-' | '°' { "{character}" } else { " " }
  })

  spaced.join("").words().map(word => "{word}")
}

test "the odds stay readable in a narrow window" {
  var window = Window.new()
  window.session.resize((each(18, 30), 10))
  expect window.odds() == "0.00%"
}

test "a narrow window doesn't cut a peak of 36.95% down to 3" {
  var window = Window.new()
  window.app.game.play.roll()
  for _ in 0..120 { window.app.game.play.step() }
  window.session.resize((27, 10))
  row = window.text().lines().first_where(line => line.contains("In the cup")) else panic("none")
  expect row.trim() == "In the cup  36.95%"
}

test "at any width, each number on the meter is whole, and is there if there's room" {
  (chance, peak) = each((0, 0), (512, 3695), (10_000, 9999))
  for columns in 1..=100 {
    var session = ui.Session.new((columns, 1))
    frame =
      session.render((edit provider) => with ui.View = edit provider { meter.show(chance, peak) })

    numbers = frame.text().words().filter(word => not numbers_in(word).is_empty())
    room = if columns >= 32 { 2 } else if columns >= 7 { 1 } else { 0 }
    expect numbers.join(" ") == [chance, peak][..room].map(it => odds.percent(it)).join(" ")
  }
}

test "at any width, even with too few rows, no number on the screen is cut short" {
  set_time_limit(120s)
  var window = Window.after("5{right.repeat(7)}{strength_9}k{putt(76)}")
  miss_next(times: 123)
  window.press("{"m".repeat(122)}.m{each("", "l", "c", "lc", "?")}")
  whole = Set.of(numbers_in(window.text()))
  for rows in [24, 5, 4, 3, 2, 1] {
    for columns in 1..80 {
      window.session.resize((columns, rows))
      screen = window.text()

      // The profiles' scale depends on how deep their strips are.
      for line in screen.lines() {
        expect numbers_in(line.cut_text("└").0).filter(number => not whole.has(number)) == []
      }
    }
  }
}

// Returns a screen with any box and all that's in it blanked out.
fn around_the_box(screen: Str) -> Text {
  var rows = screen.lines().map(line => line.char_list()), xs = List<Int>(), ys = List<Int>()
  for y, row in rows {
    for x, character in row {
      if character is '╭' | '╮' | '╰' | '╯' | '┃' { (xs, ys) = (xs + [x], ys + [y]) }
    }
  }

  for y in (ys.min() else 0)..=(ys.max() else -1) {
    for x in (xs.min() else 0)..=(xs.max() else -1) { rows[y][x] = ' ' }
  }

  rows.map(row => row.map(character => "{character}").join("")).join("\n")
}

// Opens a box, expects no number or part of one around it, and closes it with Esc.
fn expect_no_numbers_around(edit window: Window, key: Str) {
  before = window.look()
  window.press(key)
  expect numbers_in(around_the_box(window.text())) == []

  window.press_escape()
  expect window.look().runs() == before.runs()
}

test "the help and the scorecard leave no part of 28.04% or 34.27% showing" {
  var window = Window.after("l5{strength_9}{putt(73)}")
  expect window.readings("Mine") == "28.04% 34.27%"
  for _ in 0..2 {
    for size in [(98, 24), (80, 24), (80, 16)] {
      window.session.resize(size)
      for key in ["?", "c"] { expect_no_numbers_around(edit window, key) }
    }

    window.press("l")
  }
}

type Sizes = List<(u8, u8)> where it.size <= 8

test "in any window, each number behind either box is hidden, until the box closes" (sizes: Sizes) {
  set_time_limit(120s)

  // The aim, the moment and the strokes all have two digits.
  var window = Window.after("5{right.repeat(7)}k{putt(10)}{"m".repeat(10)}")
  for (columns, rows) in sizes {
    window.session.resize((columns, rows / 4))
    for _ in 0..2 {
      for key in ["?", "c"] { expect_no_numbers_around(edit window, key) }
      window.press("l")
    }
  }
}
