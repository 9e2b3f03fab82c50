// The two rows of words under the meter.
import extra/term_ui as ui
import extra/tui { Run, Style }
import ./course
import ./history { Limit }
import ./labels
import ./odds
import ./play { Measurement, Play }
import ./scorecard

const bold = Style { bold: true }

// The rows go by the putt's latest measurement, and by whether a step back has just been refused.
pub fn show(play: Play) {
  ui.column(height: :fixed(2), () => match (play.measured, play.trail.stopped_by) {
    (none, none) => show_note(play)
    (none, some(limit)) => {
      show_refusal(limit)
      labels.show(closed_slit_words(play) else "", style: bold)
    }
    (some(hit), _) if hit.is_hit => {
      show_outcome(hit, play)
      show_verdict(play)
    }
    (some(miss), none) => {
      show_outcome(miss, play)
      labels.show("That emptied the cup and scaled the rest of the wave back up to 100%.")
    }
    (some(miss), some(limit)) => {
      show_outcome(miss, play)
      show_refusal(limit)
    }
  })
}

// This wraps onto both rows.
fn show_note(play: Play) {
  closed = closed_slit_words(play) else return ui.text(play.hole.note)
  ui.styled_text([Run { text: closed, style: bold }, Run { text: " {course.one_slit_note}" }])
}

fn closed_slit_words(play: Play) -> Text? {
  play.closed_slit.map(index => "The {course.slit_names[index]} slit is closed.")
}

fn show_outcome(measured: Measurement, play: Play) {
  (outcome, color): (Str, tui.Color) = if measured.is_hit {
    ("In the hole!", :green)
  } else {
    ("Miss.", :red)
  }

  var words = "{outcome} You measured at {odds.percent(measured.chance)}."
  if closed_slit_words(play) is some(closed) { words.add(" {closed}") }
  labels.show(words, style: Style { color, bold: true })
}

fn show_verdict(play: Play) {
  strokes = play.strokes.with_noun("stroke", "strokes")
  labels.show("That's {scorecard.verdict(play.strokes, play.hole.par)}, with {strokes}.")
}

fn show_refusal(limit: Limit) {
  labels.show("It can go no further back: {reason_for(limit)}.", style: bold)
}

table reason_for(limit: Limit) -> Text {
  :start        => "this is the start of the putt"
  :miss         => "a measurement can't be undone"
  :out_of_reach => "this is {history.reach} moments behind the furthest it reached"
}
