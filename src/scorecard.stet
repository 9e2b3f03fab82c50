// The scorecard, and golf's words for a score.
import extra/term_ui as ui
import extra/tui { Style }
import ./course
import ./game { Game, Score }
import ./labels

pub fn verdict(strokes: Int, par: Int) -> Text {
  if strokes == 1 { return "a hole in one" }
  match strokes - par {
    -3 => "an albatross"
    -2 => "an eagle"
    -1 => "a birdie"
    1 => "a bogey"
    2 => "a double bogey"
    else => against_par(strokes - par)
  }
}

fn against_par(over: Int) -> Text {
  if over == 0 { "even par" } else if over < 0 { "{-over} under par" } else { "{over} over par" }
}

// Strokes that the next hit will count take the place of a finished hole's verdict.
fn remark_on(score: Score, par: Int) -> Text {
  if score.spent > 0 { return "{score.spent} so far" }
  score.best.map(best => verdict(best, par)) else ""
}

fn line(name: Str, par: Str, strokes: Str, remark: Str) -> Text {
  "{name.pad_end(16)}{par.pad_start(4)}{strokes.pad_start(9)}  {remark}"
}

// The total counts only the holes that are finished.
pub fn show(game: Game) {
  labels.show(line("Hole", "Par", "Strokes", ""), style: Style { dim: true })
  var finished = 0, par = 0, strokes = 0
  for index, hole in course.holes {
    name = "{index + 1}. {hole.name}"
    score = game.score(index)
    fewest = score.best.map(best => "{best}") else "-"
    labels.show(line(name, "{hole.par}", fewest, remark_on(score, hole.par)))
    if score.best is some(best) {
      finished += 1
      par += hole.par
      strokes += best
    }
  }

  ui.separator()
  name: Text = if finished == course.holes.size { "Round complete!" } else { "{finished} finished" }
  labels.show(line(name, "{par}", "{strokes}", against_par(strokes - par)), style: Style {
    bold: true,
  })
}

test verdict {
  1, 2 => "a hole in one"
  2, 5 => "an albatross"
  2, 4 => "an eagle"
  2, 3 => "a birdie"
  3, 3 => "even par"
  4, 3 => "a bogey"
  5, 3 => "a double bogey"
  9, 3 => "6 over par"
}
