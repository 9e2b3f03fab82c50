// What the screen shows, and what each key does.
import colors { ColorSupport }
import extra/term_ui as ui
import extra/tui
import ./app { App }
import ./commentary
import ./course
import ./game { Game }
import ./header
import ./hints
import ./lab { Lab }
import ./lab_view
import ./meter
import ./picture
import ./play { Play }
import ./sheets
import ./shot { Adjustment }

// How long a moment lasts on the clock.
const tick = 33ms

const adjustment_keys: List<(tui.Key, Adjustment)> = [
  (:left, :turn_left),
  (:right, :turn_right),
  (:up, :harder),
  (:down, :softer),
  (:char('+'), :wider),
  (:char('='), :wider),
  (:char('-'), :narrower),
]

// This runs again after every key or timer, so change the state only inside a handler, such as
// `if ui.is_pressed(…)` or `if ui.every(…)`. `is_painting` says that the terminal is still taking
// an earlier frame.
pub fn show(edit app: App, support: ColorSupport, is_painting: Bool) {
  // Only the student measures or steps, and only a measurement draws a ticket.
  claim before Play.measure(_) {
    last ui.is_pressed(key, _, _) returned true and key == :char('m')
  }

  claim before Play.step(_) {
    last ui.is_pressed(key, _, _) returned true and key == :char('.')
  }

  claim Random.below.calls.size <= 1

  // No key or timer changes a score, except that a ticket costs one stroke on the current hole.
  claim every hole in 0..course.holes.size {
    if hole == old app.game.index and Random.below.calls.size == 1 {
      app.game.score(hole).is_a_stroke_after((old app.game).score(hole))
    } else {
      app.game.score(hole) == (old app.game).score(hole)
    }
  }

  // A paused wave stays as it is until it's stepped, measured, given up or resumed by Space.
  claim if old app.game.play.phase is :paused and app.game.play.phase is not :aiming {
    Play.step called
      or Play.measure called
      or identical(app.game.play.ball, old app.game.play.ball)
      or any ui.is_pressed(key, _, _) returned is_down { is_down and key == :char(',') }
  }

  claim if old app.game.play.phase is :paused and app.game.play.phase is :rolling {
    any ui.is_pressed(key, _, _) returned is_down { is_down and key == :char(' ') }
  }

  // The clock adds at most one moment, and none while the terminal is behind.
  claim Play.step called
    or app.game.play.history.moment
      <= old app.game.play.history.moment + (if is_painting { 0 } else { 1 })

  // The kept putt is at my moment, and only keeping, forgetting or going to a hole replaces it.
  claim if app.game.lab.kept is some(kept) { kept.history.moment == app.game.play.history.moment }
  claim app.game.lab.keeps_same_putt_as(old app.game.lab)
    or Lab.keep called
    or Lab.forget called
    or Game.go_to called

  // The meter, the picture and the lab are given the hole as this event has left it.
  claim every lab_view.draw(_, drawn, watching, _) returned _ {
    identical(drawn, app.game.play) and identical(watching, app.game.lab)
  }

  claim every picture.draw(_, drawn, _, _) returned _ { identical(drawn, app.game.play) }
  claim every meter.show(chance, peak) returned _ {
    chance == app.game.play.chance() and peak == app.game.play.history.peak_to_furthest.chance
  }

  keep_time(edit app, is_painting)
  handle_play_keys(edit app.game.play)
  handle_lab_keys(edit app)
  handle_course_keys(edit app)

  // This does nothing unless one of those handlers has changed the moment.
  app.game.lab.follow(app.game.play.history.moment)

  // A sheet has the screen to itself, since its edge could cut through any number behind it.
  if app.sheet is none { ui.with_size((_, rows) => show_hole(app, support, rows)) }
  sheets.show(edit app)
}

fn show_hole(app: App, support: ColorSupport, rows: Int) {
  play = app.game.play
  header.show(play, app.game.index)
  ui.canvas((edit frame) => {
    if app.is_lab_open {
      lab_view.draw(edit frame, play, app.game.lab, support)
    } else {
      picture.draw(edit frame, play, support)
    }
  })

  meter.show(play.chance(), play.history.peak_to_furthest.chance)

  // If the meter is the last row, term_ui would mark any more with an ellipsis, over its number.
  if rows <= 2 { return }
  commentary.show(play)
  hints.show(hints.for_play(play))
}

// term_ui can deliver a tick that it won't paint before the next key, which would then measure at
// odds that were never on the screen. That happens in two ways:
// - Its timers wait only 500 ms for a terminal that's taking a frame. Later ticks are skipped.
// - If a tick and a key fall due together, it paints only after both. That tick is undone.
fn keep_time(edit app: App, is_painting: Bool) {
  claim every hole in 0..course.holes.size { app.game.score(hole) == (old app.game).score(hole) }
  claim app.game.index == old app.game.index and identical(app.game.lab, old app.game.lab)
  claim Play.tick.calls.size <= (if is_painting { 0 } else { 1 })
  claim app.game.play.history.moment <= old app.game.play.history.moment + Play.tick.calls.size
  claim if old app.game.play.phase is not :rolling { identical(app.game.play, old app.game.play) }

  if app.game.play.phase is :rolling
      and app.sheet is none
      and ui.every("tick", tick)
      and not is_painting {
    app.ticked_at = ui.elapsed()
    app.game.play.tick()
  }

  ui.intercept_keys(_ => {
    if app.ticked_at.take() == ui.elapsed() { app.game.play.undo_tick() }
    false
  })
}

fn handle_play_keys(edit play: Play) {
  claim Random.below.calls.size <= 1 and play.strokes == old play.strokes + Random.below.calls.size
  claim if (play.phase is :sunk) != (old play.phase is :sunk) { play.strokes != old play.strokes }
  claim if old play.phase is :sunk { identical(play, old play) }
  claim if old play.phase is :paused and play.phase is not :aiming {
    Play.step called
      or Play.measure called
      or identical(play.ball, old play.ball)
      or any ui.is_pressed(key, _, _) returned is_down { is_down and key == :char(',') }
  }

  claim if old play.phase is :paused and play.phase is :rolling {
    any ui.is_pressed(key, _, _) returned is_down { is_down and key == :char(' ') }
  }

  claim Play.step called or play.history.moment <= old play.history.moment
  claim before Play.step_back(_) {
    last ui.is_pressed(key, _, _) returned true and key == :char(',')
  }

  for (key, adjustment) in adjustment_keys {
    if ui.is_pressed(key) { play.adjust(adjustment) }
  }

  if ui.is_pressed(:char(' ')) {
    if play.phase is :rolling { play.pause() } else { play.roll() }
  }

  if ui.is_pressed(:char('.')) { play.step() }
  if ui.is_pressed(:char(',')) { play.step_back() }
  if ui.is_pressed(:char('m')) { play.measure() }
  if ui.is_pressed(:char('s')) { play.switch_slit() }
  if ui.is_pressed(:char('r')) { play.return_to_tee() }
}

fn handle_lab_keys(edit app: App) {
  // The lab only watches. Its keys leave my putt just as it was, except that `k` does what `r`
  // does.
  claim identical(app.game.play, old app.game.play)
    or (Lab.keep called
      and app.game.play.phase is :aiming
      and app.game.play.has_settings_of(old app.game.play))
  claim every hole in 0..course.holes.size { app.game.score(hole) == (old app.game).score(hole) }
  claim identical(app.game.lab.kept, old app.game.lab.kept) or Lab.keep called or Lab.forget called
  claim before Lab.keep(_, _) {
    last ui.is_pressed(key, _, _) returned true and key == :char('k')
  }

  if ui.is_pressed(:char('l')) { app.is_lab_open = not app.is_lab_open }
  if app.game.play.phase is not :sunk and ui.is_pressed(:char('k')) {
    app.game.lab.keep(app.game.play)
    app.game.play.return_to_tee()
    app.is_lab_open = true
  }

  if ui.is_pressed(:char('x')) { app.game.lab.forget() }
  for (key, cells) in [('[', -1), (']', 1)] {
    if ui.is_pressed(:char(key)) {
      app.game.lab.move_line(cells)
      app.is_lab_open = true
    }
  }
}

fn handle_course_keys(edit app: App) {
  claim every hole in 0..course.holes.size { app.game.score(hole) == (old app.game).score(hole) }
  claim app.game.play.phase is :aiming or identical(app.game.play, old app.game.play)
  claim Game.go_to called or identical(app.game.lab, old app.game.lab)

  for index in 0..course.holes.size {
    if ui.is_pressed(:char(Char(u8('1' + index)))) { app.game.go_to(index) }
  }

  if app.game.play.phase is :sunk and ui.is_pressed(:enter) {
    if app.game.next_unfinished() is some(index) {
      app.game.go_to(index)
    } else {
      app.sheet = :scorecard
    }
  }

  if ui.is_pressed(:char('c')) { app.sheet = :scorecard }
  if ui.is_pressed(:char('?')) { app.sheet = :help }
  if ui.is_pressed(:char('q')) { ui.quit() }
}
