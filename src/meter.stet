// The row that shows the chance of being in the cup.
import extra/term_ui as ui
import extra/tui { Style }
import ./odds { Odds }

const eighths = ["", "▏", "▎", "▍", "▌", "▋", "▊", "▉"]

pub fn show(chance: Odds, peak: Odds) {
  ui.row(gap: 1, () => {
    ui.label("In the cup {odds.percent(chance).pad_start(7)}", style: Style { bold: true })
    ui.canvas(height: :fixed(1), (edit frame) => {
      frame.put(0, 0, "·".repeat(frame.columns), Style { dim: true })
      frame.put(0, 0, bar(chance, frame.columns), Style { color: :yellow })
    })

    ui.label("peak {odds.percent(peak).pad_start(7)}")
  })
}

// Certainty fills all the columns.
fn bar(chance: Odds, columns: Size) -> Text {
  length = chance * columns * 8 / odds.certain
  "█".repeat(length / 8) + eighths[length % 8]
}

test bar {
  0, 4      => ""
  3750, 4   => "█▌"
  10_000, 4 => "████"
}
