// Draws the open lab, with the green beside it.
import colors { ColorSupport }
import extra/tui { Frame, Run, Style }
import ./course
import ./lab { Lab }
import ./odds
import ./picture
import ./play { Play }

const panel_columns = 20

// The green keeps at least this many columns, or else there's no room for the lab.
const least_green_columns = 26

const dim = Style { dim: true }
const mine_style = Style { color: :yellow }
const kept_style = Style { color: :cyan }

pub fn draw(edit frame: Frame, play: Play, lab: Lab, support: ColorSupport) {
  lines = numbers(play, lab)

  // A long count of moments widens the panel, so that it isn't cut short.
  panel_width = max(panel_columns, lines.map(line => line.text.char_count()).max() else 0)
  panel_left = frame.columns - panel_width
  green_columns = panel_left - 1
  if green_columns < least_green_columns {
    var area = Frame.new((frame.columns, max(frame.rows - 1, 0)))
    picture.draw(edit area, play, support)
    frame.put_frame(0, 1, area)
    frame.put(0, 0, "No room for the lab", dim)
    return
  }

  draw_green(edit frame, green_columns, play, lab.line, support)
  for row, line in lines { frame.put(panel_left, row, line.text, line.style) }
}

// Draws the green at the left of the frame, and leaves a row above it and one below for labels.
fn draw_green(edit frame: Frame, columns: Int, play: Play, line: Int, support: ColorSupport) {
  var area = Frame.new((columns, max(frame.rows - 2, 0)))
  picture.draw(edit area, play, support, line)
  frame.put_frame(0, 1, area)

  place = picture.place(area, play.lawn.value)
  arrow = place.column_of(play.lawn.value, line)
  label = "Line at {line}"
  label_left = if arrow + 2 + label.size <= columns { arrow + 2 } else { arrow - 1 - label.size }
  frame.put(arrow, place.top, "▼", Style { bold: true })
  frame.put(label_left, place.top, label, Style {})
}

// Returns one run for each row.
fn numbers(play: Play, lab: Lab) -> List<Run> {
  var lines: List<Run> = [
    Run { text: "Moment {play.history.moment}", style: Style { bold: true } },
    Run { text: "Peak at moment {play.history.peak_moment}" },
    Run { text: table_row("", "In cup", "Beyond"), style: dim },
    Run { text: readings("Mine", play, lab), style: mine_style },
  ]

  if lab.kept is some(kept) {
    for text in [readings("Kept", kept, lab)] + settings(kept) {
      lines.push(Run { text, style: kept_style })
    }
  }

  lines
}

fn settings(play: Play) -> List<Text> {
  shot = play.shot
  lines: List<Text> = ["aim {shot.aim}°", "strength {shot.strength}, spread {shot.spread}"]
  if play.hole.slits.is_empty() { return lines }
  index = play.closed_slit else return lines + ["both slits open"]
  lines + ["{course.slit_names[index]} slit closed"]
}

fn readings(name: Str, play: Play, lab: Lab) -> Text {
  table_row(name, odds.percent(play.chance()), odds.percent(lab.beyond(play)))
}

fn table_row(name: Str, in_cup: Str, beyond: Str) -> Text {
  "{name.pad_end(4)} {in_cup.pad_start(7)} {beyond.pad_start(7)}"
}
