// What each key does while the game is showing. An open sheet has keys of its own.
import extra/term_ui as ui
import extra/tui
import ./app { App }
import ./course
import ./game { Game }
import ./lab { Lab }
import ./play { Play }
import ./shot { Adjustment }

const adjustment_keys: List<(tui.Key, Adjustment)> = [
  (:left, :turn_left),
  (:right, :turn_right),
  (:up, :harder),
  (:down, :softer),
  (:char('+'), :wider),
  (:char('='), :wider),
  (:char('-'), :narrower),
]

pub fn handle_play(edit play: Play) {
  claim Random.below.calls.size <= 1 and play.strokes == old play.strokes + Random.below.calls.size
  claim if (play.phase is :sunk) != (old play.phase is :sunk) { play.strokes != old play.strokes }
  claim if old play.phase is :sunk { identical(play, old play) }
  claim if old play.phase is :paused and play.phase is not :aiming {
    Play.step called
      or Play.measure called
      or identical(play.ball, old play.ball)
      or any ui.is_pressed(key, _, _) returned is_down { is_down and key == :char(',') }
  }

  claim if old play.phase is :paused and play.phase is :rolling {
    any ui.is_pressed(key, _, _) returned is_down { is_down and key == :char(' ') }
  }

  claim Play.step called or play.history.moment <= old play.history.moment
  claim before Play.step_back(_) {
    last ui.is_pressed(key, _, _) returned true and key == :char(',')
  }

  for (key, adjustment) in adjustment_keys {
    if ui.is_pressed(key) { play.adjust(adjustment) }
  }

  if ui.is_pressed(:char(' ')) {
    if play.phase is :rolling { play.pause() } else { play.roll() }
  }

  if ui.is_pressed(:char('.')) { play.step() }
  if ui.is_pressed(:char(',')) { play.step_back() }
  if ui.is_pressed(:char('m')) { play.measure() }
  if ui.is_pressed(:char('s')) { play.switch_slit() }
  if ui.is_pressed(:char('r')) { play.return_to_tee() }
}

pub fn handle_lab(edit app: App) {
  // The lab only watches. Its keys leave my putt just as it was, except that `k` does what `r`
  // does.
  claim identical(app.game.play, old app.game.play)
    or (Lab.keep called
      and app.game.play.phase is :aiming
      and app.game.play.has_settings_of(old app.game.play))
  claim app.game.has_scores_of(old app.game)
  claim identical(app.game.lab.kept, old app.game.lab.kept) or Lab.keep called or Lab.forget called
  claim before Lab.keep(_, _) {
    last ui.is_pressed(key, _, _) returned true and key == :char('k')
  }

  if ui.is_pressed(:char('l')) { app.is_lab_open = not app.is_lab_open }
  if app.game.play.phase is not :sunk and ui.is_pressed(:char('k')) {
    app.game.lab.keep(app.game.play)
    app.game.play.return_to_tee()
    app.is_lab_open = true
  }

  if ui.is_pressed(:char('x')) { app.game.lab.forget() }
  for (key, cells) in [('[', -1), (']', 1)] {
    if ui.is_pressed(:char(key)) {
      app.game.lab.move_line(cells)
      app.is_lab_open = true
    }
  }
}

pub fn handle_course(edit app: App) {
  claim app.game.has_scores_of(old app.game)
  claim app.game.play.phase is :aiming or identical(app.game.play, old app.game.play)
  claim Game.go_to called or identical(app.game.lab, old app.game.lab)

  for index in 0..course.holes.size {
    if ui.is_pressed(:char(Char(u8('1' + index)))) { app.game.go_to(index) }
  }

  if app.game.play.phase is :sunk and ui.is_pressed(:enter) {
    if app.game.next_unfinished() is some(index) {
      app.game.go_to(index)
    } else {
      app.sheet = :scorecard
    }
  }
}

// These open a sheet or quit, and leave the game alone.
pub fn handle_menu(edit app: App) {
  claim identical(app.game, old app.game)

  if ui.is_pressed(:char('c')) { app.sheet = :scorecard }
  if ui.is_pressed(:char('?')) { app.sheet = :help }
  if ui.is_pressed(:char('q')) { ui.quit() }
}
