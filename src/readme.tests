// The examples in README.md, played as they're written.
import ./helpers { Window, back, enter, forward, hit_next, miss_next, strength_9 }

// Putts, and pauses by the clock, a little early or a little late. Then it steps to the moment.
fn Window.putt_and_step_to(edit self, moment: Int, late_by: Int) {
  @press(" ")
  @wait(moment + late_by)
  @press(" {if late_by > 0 { back(late_by) } else { forward(-late_by) }}")
  expect @number_after("Moment") == moment
}

test "the first hole, through a miss to a hit" {
  var window = Window.after("l{strength_9}")
  window.putt_and_step_to(89, late_by: 12)
  expect window.odds() == "65.68%" and window.shows("peak  65.68%")
  miss_next()
  window.press("m")
  expect window.shows("Miss.") and window.odds() == "0.00%" and window.shows("Strokes 1")

  window.press("r")
  window.putt_and_step_to(89, late_by: -12)
  hit_next()
  window.press("m")
  expect window.shows("In the hole! You measured at 65.68%.")
  window.press(enter)
  expect window.shows("2. Bank Shot")
}

test "one slit against two" {
  var window = Window.after("4{strength_9}++ks")
  window.putt_and_step_to(88, late_by: 12)
  for row in ["      In cup  Beyond", "Mine  10.92%  27.48%", "Kept  21.08%  55.24%"] {
    expect window.shows(row)
  }
}
