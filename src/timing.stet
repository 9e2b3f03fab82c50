// The clock that moves a rolling wave.
import extra/term_ui as ui
import ./app { App }
import ./play { Play }

// How long a moment lasts on the clock.
const tick = 33ms

// term_ui can deliver a tick that it won't paint before the next key, which would then measure at
// odds that were never on the screen. That happens in two ways:
// - Its timers wait only 500 ms for a terminal that's taking a frame. Later ticks are skipped.
// - If a tick and a key fall due together, it paints only after both. That tick is undone.
pub fn keep_time(edit app: App, is_painting: Bool) {
  claim app.game.has_scores_of(old app.game)
  claim app.game.index == old app.game.index and identical(app.game.lab, old app.game.lab)
  claim Play.tick.calls.size <= (if is_painting { 0 } else { 1 })
  claim app.game.play.history.moment <= old app.game.play.history.moment + Play.tick.calls.size
  claim if old app.game.play.phase is not :rolling { identical(app.game.play, old app.game.play) }

  if app.game.play.phase is :rolling
      and app.sheet is none
      and ui.every("tick", tick)
      and not is_painting {
    app.ticked_at = ui.elapsed()
    app.game.play.tick()
  }

  ui.intercept_keys(_ => {
    if app.ticked_at.take() == ui.elapsed() { app.game.play.undo_tick() }
    false
  })
}
