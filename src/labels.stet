// Rows of text that are cut between words. A ui.label can be cut inside a number, and what's left
// would read as another number.
import extra/term_ui as ui
import extra/tui { Run, Style }

pub fn show(text: Str, style: Style = Style {}) { show_runs(_ => [Run { text, style }]) }

// `runs_for` is told how many columns there are.
pub fn show_runs(runs_for: fn(Int) -> List<Run>) {
  ui.canvas(height: :fit, (edit frame) => {
    frame.put_row(0, 0, whole_words(runs_for(frame.columns), frame.columns))
  })
}

pub fn width(runs: [Run]) -> Int { runs.sum(run => run.text.char_count()) }

// No word may go on from one run into the next.
fn whole_words(take runs: List<Run>, columns: Int) -> List<Run> {
  if width(runs) <= columns { return runs }
  while width(runs) >= columns and runs.pop() is some(last) {
    if last.text.cut_last(' ') is (before, some(_)) { runs.push(Run { ..last, text: before }) }
  }

  runs + [Run { text: "…" }]
}

test "a row is cut between its words" {
  runs: List<Run> = [Run { text: "Miss." }, Run { text: " at 27.22%" }]
  cuts =
    [15, 14, 9, 8, 5].map(columns => whole_words(copy runs, columns).map(run => run.text).join(""))
  expect cuts == ["Miss. at 27.22%", "Miss. at…", "Miss. at…", "Miss.…", "…"]
}
