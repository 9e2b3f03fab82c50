// The box that the help or the scorecard is shown in.
import extra/term_ui as ui
import extra/tui
import ./app { App }
import ./help
import ./hints
import ./scorecard

// Shows the sheet that's open, if any. Only the keys that are handled inside it then count.
pub fn show(edit app: App) {
  claim identical(app.game, old app.game)

  sheet = app.sheet else return
  (title, columns) = match sheet {
    :help => ("Quantum Mini Golf", 72)
    :scorecard => ("Scorecard", 52)
  }

  ui.dialog("sheet", title, width: :fixed(columns), () => {
    match sheet {
      :help => help.show()
      :scorecard => scorecard.show(app.game)
    }

    hints.show(["Esc close", "q quit"])
    for key in [tui.Key.escape, :enter, :char(' '), :char('c'), :char('?')] {
      if ui.is_pressed(key) { app.sheet = none }
    }

    if ui.is_pressed(:char('q')) { ui.quit() }
  })
}
