// The meter on the screen: its odds, which decide a measurement, its bar and its peak.
import ./helpers {
  Window, back, expect_meter, forward, hit_next, hundredths, left, losing_ticket, miss_next, putt,
  strength_9, tick, winning_ticket, word_after,
}

test "a measurement is decided by the number on the screen" {
  var window = Window.after(" ")
  window.wait(120)
  shown = window.odds()
  winning_tickets = hundredths(shown)
  expect winning_tickets > 1000

  is_lucky = each(true, false)
  Random.below.answer_next(if is_lucky { winning_tickets - 1 } else { winning_tickets })

  // A tick that's due hasn't been shown, so it mustn't come before the key.
  window.session.advance(each(0ms, tick))
  window.press("m")
  screen = window.text()
  expect screen.contains("You measured at {shown}.") and screen.contains("Strokes 1")
  expect screen.contains(if is_lucky { "In the hole!" } else { "Miss." })
}

test "measuring on the tee does nothing" {
  var window = Window.after("m")
  expect window.shows("Strokes 0") and Random.below.calls.is_empty()
}

test "the bar follows the odds: down from the peak, empty after a miss and full after a hit" {
  var window = Window.after(" ")
  window.wait(160)
  play = copy window.app.game.play
  expect 1000 < play.chance() < play.history.peak_to_furthest.chance - 500
  expect_meter(window.text(), play.chance(), play.history.peak_to_furthest.chance)

  is_lucky = each(true, false)
  if is_lucky { hit_next() } else { miss_next() }
  window.press("m")
  expect_meter(
    window.text(),
    if is_lucky { 10_000 } else { 0 },
    play.history.peak_to_furthest.chance,
  )
  expect window.shows("You measured at {odds.percent(play.chance())}.")
}

test "after a miss the meter reads zero, and remembers the peak" {
  var window = Window.after(" ")
  window.wait(120)
  window.press(" ")
  shown = window.odds()
  miss_next()
  window.press("m")
  expect window.odds() == "0.00%" and window.shows("peak  {shown}")
}

// Returns the peak and its moment. The lab has to be open.
fn Window.peak(edit self) -> Text {
  screen = @text()
  "{word_after(screen, " peak ")} at {word_after(screen, "Peak at moment")}"
}

// The meter peaked 11 moments ago.
const past_the_open_cup = "l{strength_9}{putt(100)}"

test "a miss forgets a later peak, and the peak then rises as usual" {
  var window = Window.after("{past_the_open_cup}{back(20)}")
  expect window.odds() == "48.28%" and window.peak() == "65.68% at 89"
  miss_next()
  window.press("m")
  expect window.peak() == "48.28% at 80"

  window.press(forward(9))
  expect window.odds() == "43.96%" and window.peak() == "48.28% at 80"
  for moments in [6, 34] {
    window.press(forward(moments))
    expect window.peak() == "50.36% at 95"
  }
}

test "a miss keeps an earlier peak, and a hit keeps a later one" {
  (moment, ticket, outcome, expected) = each(
    (95, losing_ticket, "Miss. You measured at 55.94%.", "65.68% at 89"),
    (80, winning_ticket, "In the hole!", "65.68% at 89"),
    (10, losing_ticket, "Miss.", "0.00% at 0"),
  )

  Random.below.answer_next(ticket)
  var window = Window.after("{past_the_open_cup}{back(100 - moment)}m")
  expect window.shows(outcome) and window.peak() == expected
}

test "a miss brings back a peak that's older than the graph" {
  var window = Window.after("l{left.repeat(8)}{strength_9}{putt(460)}")
  expect window.peak() == "11.16% at 454"
  miss_next()
  window.press("{back(40)}m")
  expect window.shows("Miss. You measured at 2.79%.") and window.peak() == "10.95% at 204"
  expect window.shows("221 miss at 420  420")
}

test "a second miss forgets the peak that rose after the first, and brings back the first's odds" {
  miss_next(times: 2)
  var window = Window.after("{past_the_open_cup}{back(20)}m{forward(20)}")
  expect window.peak() == "50.36% at 95"
  window.press("{back(11)}m")
  expect window.shows("Miss. You measured at 43.96%.") and window.peak() == "48.28% at 80"

  window.press(forward(6))
  expect window.number_after("Moment") == 95 and window.odds() == "16.03%"
  expect window.peak() == "48.28% at 80" and window.shows("Strokes 2")
}
