// Scores, as the scorecard and the words after a hit give them.
import ./helpers { Window, enter }

// Opens the scorecard, and closes it again.
fn Window.read_card(edit self) -> Text {
  @press("c")
  card = @text()
  @press("c")
  card
}

test "the scorecard shows an unfinished hole's strokes, and leaves them out of the total" {
  var window = Window.after(" mm3c")
  screen = window.text()
  expect screen.contains("1. Open Green      2        -  2 so far")
  expect screen.contains("0 finished         0        0  even par")
}

test "a hit is judged against par, and playing again doesn't spoil the scorecard" {
  var window = Window.after(" mm")
  window.sink()
  expect window.shows("That's a bogey, with 3 strokes.")

  window.press("1")
  expect window.read_card().contains("1. Open Green      2        3  a bogey")
  window.press(" mc")
  expect window.shows("1. Open Green      2        3  1 so far")
  expect window.shows("1 finished         2        3  1 over par")
}

test "the scorecard shows a replay's strokes beside my best, until its hit" {
  var window = Window.new()
  window.sink()
  for keys in ["1 mmm", "2", "1"] {
    window.press(keys)
    card = window.read_card()
    expect card.contains("1. Open Green      2        1  3 so far")
    expect card.contains("1 finished         2        1  1 under par")
  }

  expect window.shows("Strokes 3")
  window.sink()
  card = window.read_card()
  expect card.contains("1. Open Green      2        1  a hole in one")
    and not card.contains("so far")
  window.press("1")
  expect window.shows("Strokes 0")
}

test "Enter passes over a finished hole, even if its replay has strokes" {
  var window = Window.after("2")
  window.sink()
  window.press("2 m1")
  window.sink()
  window.press(enter)
  expect window.shows("3. Narrow Gap")
}

type Outcome = leave | miss | hit

// These go to one of the first two holes, and measure there once or not at all.
data Visit { is_second: Bool, outcome: Outcome }

type Visits = List<Visit> where it.size <= 8

test "the scorecard shows each hole's best, and every stroke that its next hit will count" (
  visits: Visits,
) {
  var window = Window.new(), spent = [0, 0], finishes: List<List<Int>> = [[], []]

  // The first hole starts out finished, so that most runs have a replay.
  for visit in [Visit { is_second: false, outcome: :hit }] + visits {
    at = if visit.is_second { 1 } else { 0 }
    window.press("{at + 1}")
    if visit.outcome is not :leave { spent[at] += 1 }
    if visit.outcome is :miss { window.press(" m") }
    if visit.outcome is :hit {
      window.sink()
      expect window.shows("with {spent[at].with_noun("stroke", "strokes")}.")
      finishes[at].push(replace(edit spent[at], 0))
    }

    card = window.read_card()
    for index, hole in course.holes[..2] {
      (_, some(rest)) = card.cut_text("│ {index + 1}. {hole.name}") else panic("it has no row")
      row = rest.cut_text("│").0
      expect row.words().get(1) == (finishes[index].min().map(best => "{best}") else "-")
      expect row.contains(" {spent[index]} so far") == (spent[index] > 0)
      expect row.contains("so far") == (spent[index] > 0)
    }
  }
}

test "a whole round ends with the scorecard" {
  var window = Window.new()
  for _ in 0..9 {
    window.press(" m")
    window.sink()
    expect window.shows("with 2 strokes")
    window.press(enter)
  }

  screen = window.text()
  expect screen.contains("4. Two Slits       5        2  an albatross")
  expect screen.contains("Round complete!   26       18  8 under par")
}
