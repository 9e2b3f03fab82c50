// A row that says what some keys do.
import extra/tui { Run, Style }

// Each hint is a key, a space and what it does. They close up if that's what it takes to fit.
pub fn runs(shown: [Text], columns: Int) -> List<Run> {
  gap = if shown.join("  ").char_count() <= columns { "  " } else { " " }
  var all = List<Run>()
  for at, hint in shown {
    (key, some(action)) = hint.cut(' ') else panic("a hint has a key and an action")
    if at > 0 { all.push(Run { text: gap }) }
    all.push(Run { text: key, style: Style { color: :cyan, bold: true } })
    all.push(Run { text: " {action}" })
  }

  all
}
