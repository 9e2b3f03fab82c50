// A row that says what some keys do.
import extra/tui { Run, Style }
import ./labels
import ./play { Phase, Play }

table phase_hints(phase: Phase) -> List<Text> {
  :aiming  => ["←→ aim", "↑↓ strength", "-+ spread", "Space putt"]
  :rolling => ["m measure", "Space pause", ",. step", "r re-tee"]
  :paused  => ["m measure", "Space resume", ",. step", "r re-tee"]
  :sunk    => ["Enter go on", "c scorecard"]
}

// The hints at the bottom of the screen.
pub fn for_play(play: Play) -> List<Text> {
  slit_hint: List<Text> = if play.can_switch_slit() { ["s slits"] } else { [] }
  phase_hints(play.phase) + slit_hint + ["l lab", "1-9 hole", "? help", "q quit"]
}

pub fn show(shown: [Text]) { labels.show_runs(columns => runs(shown, columns)) }

// Each hint is a key, a space and what it does. They close up if that's what it takes to fit.
pub fn runs(shown: [Text], columns: Int) -> List<Run> {
  gap = if shown.join("  ").char_count() <= columns { "  " } else { " " }
  var all = List<Run>()
  for at, hint in shown {
    (key, some(action)) = hint.cut(' ') else panic("a hint has a key and an action")
    if at > 0 { all.push(Run { text: gap }) }
    all.push(Run { text: key, style: Style { color: :cyan, bold: true } })
    all.push(Run { text: " {action}" })
  }

  all
}
