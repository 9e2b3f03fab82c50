// What the screen shows, and what each key does.
import extra/term_ui as ui
import extra/tui { Run, Style }
import ./picture
import ./play { Phase, Play }
import ./shot { Adjustment }

// How long a moment lasts on the clock.
const tick = 33ms

const bold = Style { bold: true }

const adjustment_keys: List<(tui.Key, Adjustment)> = [
  (:left, :turn_left),
  (:right, :turn_right),
  (:up, :harder),
  (:down, :softer),
  (:char('+'), :wider),
  (:char('='), :wider),
  (:char('-'), :narrower),
]

// This runs again after every key or timer, so change the state only inside a handler, such as
// `if ui.is_pressed(…)` or `if ui.every(…)`.
pub fn show(edit play: Play) {
  handle_keys(edit play)
  if play.phase is :rolling and ui.every("tick", tick) { play.tick() }

  header(play)
  ui.canvas((edit frame) => picture.draw(edit frame, play))
  ui.column(height: :fixed(2), () => ui.text(play.hole.note))
  key_hints(hints(play.phase))
}

fn handle_keys(edit play: Play) {
  for (key, adjustment) in adjustment_keys {
    if ui.is_pressed(key) { play.adjust(adjustment) }
  }

  if ui.is_pressed(:char(' ')) {
    if play.phase is :rolling { play.pause() } else { play.roll() }
  }

  if ui.is_pressed(:char('.')) { play.step() }
  if ui.is_pressed(:char('r')) { play.return_to_tee() }
  if ui.is_pressed(:char('q')) { ui.quit() }
}

fn header(play: Play) {
  ui.row(gap: 2, () => {
    ui.label(play.hole.name, style: bold)
    ui.label("Par {play.hole.par}  Strokes {play.strokes}")
    settings = "Aim {play.shot.aim}°  Strength {play.shot.strength}  Spread {play.shot.spread}"
    ui.label(settings, style: Style { dim: play.phase is not :aiming }, align: :right, width: :fill)
  })
}

// Each hint is a key and what it does.
table hints(phase: Phase) -> List<Text> {
  :aiming  => ["←→ aim", "↑↓ strength", "-+ spread", "Space putt", "q quit"]
  :rolling => ["Space pause", ". step", "r re-tee", "q quit"]
  :paused  => ["Space resume", ". step", "r re-tee", "q quit"]
  :sunk    => ["q quit"]
}

fn key_hints(shown: [Text]) {
  var runs = List<Run>()
  for hint in shown {
    (key, some(action)) = hint.cut(' ') else panic("a hint has a key and an action")
    runs.push(Run { text: key, style: Style { color: :cyan, bold: true } })
    runs.push(Run { text: " {action}  " })
  }

  ui.styled_text(runs, wraps: false)
}
