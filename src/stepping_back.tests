// Stepping back with the comma, as the student sees it.
import ./helpers {
  Window, back, enter, forward, hit_next, in_the_tunnel_cup, miss_next, off_resonance, putt, right,
  strength_9, tick, up,
}

test "a comma pauses a rolling putt one moment before the last shown, and Space rolls it on" {
  var window = Window.after("k ")
  window.wait(5)
  window.session.advance(each(0ms, tick))  // A tick that's due hasn't been shown.
  window.press(",")
  window.wait(3)
  expect window.app.game.play.history.moment == 4 and window.shows("Paused")

  window.press(" ")
  window.wait(3)
  expect window.app.game.play.history.moment == 7 and not window.shows("Paused")
}

test "on the tee and after a hit, a comma does nothing" {
  hit_next()
  var window = Window.after(each("l", "{in_the_tunnel_cup}m"))
  before = window.look().runs()
  window.press(",")
  expect window.look().runs() == before
}

// The meter peaked 13 moments ago.
const past_the_peak = "5{strength_9}{putt(86)}"

test "I step back to the peak and past it, and forward again to the very same screen" {
  var window = Window.after("l{past_the_peak}")
  first_paused = window.look().runs()
  expect window.odds() == "15.86%" and window.graph("Mine").heights[8] > 0
  window.press(",")
  expect window.number_after("Moment") == 85 and window.odds() == "17.39%"

  for (presses, moment, reading) in [(12, 73, "28.04% 34.27%"), (10, 63, "20.83% 34.22%")] {
    window.press(back(presses))
    expect window.number_after("Moment") == moment and window.shows("Strokes 0")
    expect window.readings("Mine") == reading and reading.starts_with(window.odds())
    expect window.shows("peak  28.04%") and window.number_after("Peak at moment") == 73
    expect window.graph("Mine").heights.find_last_where(height => height > 0) == moment / 10
  }

  var direct = Window.after("l5{strength_9}{putt(63)}")
  expect window.graph("Mine") == direct.graph("Mine")
  window.press(forward(23))
  expect window.look().runs() == first_paused
}

test "with the lab closed, I step back to the very screen of the peak, and measure there" {
  var window = Window.after(past_the_peak), direct = Window.after("5{strength_9}{putt(73)}")
  for (presses, reading) in [(0, "15.86%"), (1, "17.39%"), (12, "28.04%")] {
    window.press(back(presses))
    expect window.odds() == reading and not window.shows("Beyond")
  }

  expect window.look().runs() == direct.look().runs()
  (ticket, outcome) = each((2803, "In the hole!"), (2804, "Miss."))
  Random.below.answer_next(ticket)
  window.press("m")
  expect window.shows("{outcome} You measured at 28.04%.") and window.shows("Strokes 1")
}

test "the kept putt comes back with mine" {
  var window = Window.after("{off_resonance}{back(23)}")
  expect window.number_after("Moment") == 75
  expect window.readings("Mine") == "18.46% 24.77%"
  expect window.readings("Kept") == "19.49% 62.87%"

  // Mine peaks here, so nothing on the screen tells that it has been further.
  var direct = Window.after("6{up}{up}++k{up}{up}{putt(75)}")
  expect window.look().runs() == direct.look().runs()
}

test "the kept putt steps back as far as mine can, and never has to start again from the tee" {
  var window = Window.after("k{putt(128)} ")
  window.wait(2)
  window.session.advance(each(0ms, tick))
  for moment in reverse 30..130 {
    window.press(",")

    // Starting again would bring its furthest moment down to this one.
    kept = window.app.game.lab.kept else panic("it was kept")
    expect kept.history.moment == moment and kept.history.furthest >= 129
  }
}

const refusal = "It can go no further back"

test "it stops 100 moments behind the furthest, and says why until the wave changes" {
  var window = Window.after("l{strength_9}{putt(340)}{back(120)}")
  stopped = window.look().runs()
  expect window.number_after("Moment") == 240 and window.shows("Paused")
  expect window.shows("{refusal}: this is 100 moments behind the furthest it reached.")
  expect window.readings("Mine") == "0.14% 16.70%"
  expect window.shows("41    moments    240")

  window.press(forward(10))
  expect window.readings("Mine")?.ends_with(" 4.66%") == true
  expect not window.shows(refusal)
  window.press(back(10))
  expect window.number_after("Moment") == 240 and not window.shows(refusal)
  window.press(back(10))
  expect window.look().runs() == stopped
}

test "it stops at moment 0, where the settings stay locked until r" {
  var window = Window.after("l{putt(3)}{back(5)}")
  expect window.number_after("Moment") == 0 and window.shows("Paused")
  expect window.shows("{refusal}: this is the start of the putt.")

  stopped = window.look().runs()
  window.press("{up}{right}+")
  expect window.look().runs() == stopped
  window.press("r{up}{right}+")
  expect window.shows("Aim -2°  Strength 6  Spread 7") and not window.shows(refusal)
}

test "it stops at a miss, which keeps its stroke, its empty cup and its mark on the graph" {
  miss_next()
  var window = Window.after("{in_the_tunnel_cup}m{forward(10)}{back(20)}")
  expect window.number_after("Moment") == 76 and window.shows("Strokes 1")
  expect window.shows("{refusal}: a measurement can't be undone.")
  expect window.shows("Miss. You measured at 27.22%.") and window.shows("miss at 76")
  expect window.readings("Mine") == "0.00% 9.69%"
  expect window.readings("Kept") == "27.22% 34.27%"

  window.press(forward(10))
  expect window.shows("Mine   0.97%") and window.shows("Kept  15.86%")
}

test "the reason stays through whatever leaves the wave alone, and so does a closed slit's name" {
  var window = Window.after("4s {each("", "m")},")
  expect window.shows("Paused")
  for keys in ["", "l", "]", "x", "?{enter}", " "] {
    window.press(keys)
    expect window.shows(refusal) and window.shows("The upper slit is closed.")
  }

  // This tick is taken back before it's shown.
  window.session.advance(tick)
  window.press(" ")
  expect window.shows(refusal) and window.number_after("Moment") == 0

  window.press(each(" ", ".", "m", "r", "s", "k", "4"))
  window.session.advance(tick)
  expect not window.shows(refusal)
}
