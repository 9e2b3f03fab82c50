// Puts the clock, the keys and the screen's parts together, and claims what no event can do.
import colors { ColorSupport }
import extra/term_ui as ui
import ./app { App }
import ./commentary
import ./course
import ./game { Game }
import ./header
import ./hints
import ./keys
import ./lab { Lab }
import ./lab_view
import ./meter
import ./picture
import ./play { Play }
import ./sheets
import ./timing

// This runs again after every key or timer, so change the state only inside a handler, such as
// `if ui.is_pressed(…)` or `if ui.every(…)`. `is_painting` says that the terminal is still taking
// an earlier frame.
pub fn show(edit app: App, support: ColorSupport, is_painting: Bool) {
  // Only the student measures or steps, and only a measurement draws a ticket.
  claim before Play.measure(_) {
    last ui.is_pressed(key, _, _) returned true and key == :char('m')
  }

  claim before Play.step(_) {
    last ui.is_pressed(key, _, _) returned true and key == :char('.')
  }

  claim Random.below.calls.size <= 1

  // No key or timer changes a score, except that a ticket costs one stroke on the current hole.
  claim every hole in 0..course.holes.size {
    if hole == old app.game.index and Random.below.calls.size == 1 {
      app.game.score(hole).is_a_stroke_after((old app.game).score(hole))
    } else {
      app.game.score(hole) == (old app.game).score(hole)
    }
  }

  // A paused wave stays as it is until it's stepped, measured, given up or resumed by Space.
  claim if old app.game.play.phase is :paused and app.game.play.phase is not :aiming {
    Play.step called
      or Play.measure called
      or identical(app.game.play.ball, old app.game.play.ball)
      or any ui.is_pressed(key, _, _) returned is_down { is_down and key == :char(',') }
  }

  claim if old app.game.play.phase is :paused and app.game.play.phase is :rolling {
    any ui.is_pressed(key, _, _) returned is_down { is_down and key == :char(' ') }
  }

  // The clock adds at most one moment, and none while the terminal is behind.
  claim Play.step called
    or app.game.play.history.moment
      <= old app.game.play.history.moment + (if is_painting { 0 } else { 1 })

  // The kept putt is at my moment, and only keeping, forgetting or going to a hole replaces it.
  claim if app.game.lab.kept is some(kept) { kept.history.moment == app.game.play.history.moment }
  claim app.game.lab.keeps_same_putt_as(old app.game.lab)
    or Lab.keep called
    or Lab.forget called
    or Game.go_to called

  // The meter, the picture and the lab are given the hole as this event has left it.
  claim every lab_view.draw(_, drawn, watching, _) returned _ {
    identical(drawn, app.game.play) and identical(watching, app.game.lab)
  }

  claim every picture.draw(_, drawn, _, _) returned _ { identical(drawn, app.game.play) }
  claim every meter.show(chance, peak) returned _ {
    chance == app.game.play.chance() and peak == app.game.play.history.peak_to_furthest.chance
  }

  timing.keep_time(edit app, is_painting)
  keys.handle_play(edit app.game.play)
  prove if old app.game.play.phase is :paused and app.game.play.phase is :rolling {
    any ui.is_pressed(key, _, _) returned is_down { is_down and key == :char(' ') }
  }

  prove Play.step called
    or app.game.play.history.moment
      <= old app.game.play.history.moment + (if is_painting { 0 } else { 1 })

  spec played = app.game.play
  keys.handle_lab(edit app)
  keys.handle_course(edit app)
  keys.handle_menu(edit app)

  // Those three can only send a putt back to the tee, so they never set one rolling or move it on.
  prove if app.game.play.phase is :rolling { played.phase is :rolling }
  prove app.game.play.history.moment <= played.history.moment

  // This does nothing unless one of those handlers has changed the moment.
  app.game.lab.follow(app.game.play.history.moment)

  // A sheet has the screen to itself, since its edge could cut through any number behind it.
  if app.sheet is none { ui.with_size((_, rows) => show_hole(app, support, rows)) }
  sheets.show(edit app)
}

fn show_hole(app: App, support: ColorSupport, rows: Int) {
  play = app.game.play
  header.show(play, app.game.index)
  ui.canvas((edit frame) => {
    if app.is_lab_open {
      lab_view.draw(edit frame, play, app.game.lab, support)
    } else {
      _ = picture.draw(edit frame, play, support)
    }
  })

  meter.show(play.chance(), play.history.peak_to_furthest.chance)

  // If the meter is the last row, term_ui would mark any more with an ellipsis, over its number.
  if rows <= 2 { return }
  commentary.show(play)
  hints.show(hints.for_play(play))
}
