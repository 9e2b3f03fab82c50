// The row that shows the chance of being in the cup.
import extra/term_ui as ui
import extra/tui { Style }
import ./bars
import ./odds { Odds }

// In a narrow window the bar gives way first, then the peak and then the words. A number is never
// cut short, since what's left would read as another number.
pub fn show(chance: Odds, peak: Odds) {
  number = odds.percent(chance).pad_start(7)
  reading = "In the cup {number} "
  record = " peak {odds.percent(peak).pad_start(7)}"
  ui.canvas(height: :fixed(1), (edit frame) => {
    if frame.columns < number.size { return }
    has_words = frame.columns >= reading.trim_end().size
    frame.put(0, 0, if has_words { reading } else { number }, Style { bold: true })

    columns = Size.of(frame.columns - reading.size - record.size) else return
    frame.put(reading.size, 0, "·".repeat(columns), Style { dim: true })
    frame.put(reading.size, 0, bar(chance, columns), Style { color: :yellow })
    frame.put(reading.size + columns, 0, record, Style {})
  })
}

// Certainty fills all the columns.
fn bar(chance: Odds, columns: Size) -> Text { bars.horizontal(chance * columns * 8 / odds.certain) }

test bar {
  0, 4      => ""
  3750, 4   => "█▌"
  10_000, 4 => "████"
}
