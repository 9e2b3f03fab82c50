// Draws the open lab, with the green beside it.
import colors { ColorSupport }
import extra/tui { Frame, Run, Style }
import ./charts { Series }
import ./course
import ./hints
import ./lab { Lab }
import ./odds
import ./picture
import ./play { Play }

const least_panel_columns = 20
const least_profile_columns = 14
const most_number_rows = 8

// The green keeps at least this many columns, or else there's no room for the lab. It has to keep
// more for the lab to have profiles, and more again for it to have graphs.
const least_green_columns = 26
const least_green_columns_with_profiles = 32
const least_green_columns_with_graphs = 38

// A profile of seven strips takes this many rows with its labels.
const least_profile_rows = 9

// Two graphs that are two rows tall take this many with theirs.
const least_graph_rows = 9

const dim = Style { dim: true }
const mine_style = Style { color: :yellow }
const kept_style = Style { color: :cyan }

// How wide each part is. From the left they're the green, the profiles and a panel of numbers, with
// a blank column between them. The graphs go under the numbers.
data Layout { green: Int, profiles: Int?, panel: Int, has_graphs: Bool = false }

fn Layout.fitting(frame: Frame, lines: [Run]) -> Layout {
  // A long count of moments widens the panel, so that it isn't cut short.
  longest = lines.map(line => line.text.char_count()).max() else 0
  panel = max(max(least_panel_columns, frame.columns / 5), longest)
  profiles = max(least_profile_columns, frame.columns / 6)
  rest = frame.columns - panel - 1
  narrower = rest - profiles - 1
  if narrower < least_green_columns_with_profiles or frame.rows < least_profile_rows {
    return Layout { green: rest, profiles: none, panel }
  }

  has_graphs = narrower >= least_green_columns_with_graphs
    and frame.rows >= most_number_rows + least_graph_rows
  Layout { green: narrower, profiles, panel, has_graphs }
}

pub fn draw(edit frame: Frame, play: Play, lab: Lab, support: ColorSupport) {
  // The green shows only my putt.
  claim every picture.draw(_, drawn, _, _) returned _ { identical(drawn, play) }

  lines = numbers(play, lab)
  layout = Layout.fitting(frame, lines)
  if layout.green < least_green_columns {
    frame.put(0, 0, "No room for the lab", dim)
    draw_part(edit frame, (0, 1), (frame.columns, max(frame.rows - 1, 0)), (edit part) => {
      _ = picture.draw(edit part, play, support)
    })

    return
  }

  var all: List<Series> = [Series { name: "Mine", style: mine_style, play }]
  if lab.kept is some(kept) {
    all.push(Series { name: "Kept", style: kept_style, play: kept })
  }

  place = draw_green(edit frame, layout.green, play, lab.line, support)
  if layout.profiles is some(columns) {
    // The bars are level with the green's rows, between a row of names and one of scales.
    corner = (layout.green + 1, place.top - 1)
    draw_part(edit frame, corner, (columns, place.rows + 2), (edit part) => {
      charts.draw_profiles(edit part, all, lab)
    })
  }

  panel_left = frame.columns - layout.panel
  for row, line in lines { frame.put(panel_left, row, line.text, line.style) }
  if layout.has_graphs {
    top = min(lines.size + 1, most_number_rows)
    draw_part(edit frame, (panel_left, top), (layout.panel, frame.rows - top), (edit part) => {
      charts.draw_graphs(edit part, all)
    })
  }
}

fn draw_part(edit frame: Frame, corner: (Int, Int), size: (Int, Int), paint: fn(edit Frame)) {
  var part = Frame.new(size)
  paint(edit part)
  frame.put_frame(corner.0, corner.1, part)
}

// Draws the green at the left of the frame, with the line's label in the row above it and the lab's
// keys in the row below. Returns where the green is.
fn draw_green(
  edit frame: Frame,
  columns: Int,
  play: Play,
  line: Int,
  support: ColorSupport,
) -> picture.Place {
  var area = Frame.new((columns, max(frame.rows - 2, 0)))
  in_area = picture.draw(edit area, play, support, line)
  frame.put_frame(0, 1, area)
  place = picture.Place { ..in_area, top: in_area.top + 1 }

  arrow = place.column_of(play.lawn.value, line)
  label = "Line at {line}"
  label_left = if arrow + 2 + label.size <= columns { arrow + 2 } else { arrow - 1 - label.size }
  frame.put(arrow, place.top - 1, "▼", Style { bold: true })
  frame.put(label_left, place.top - 1, label, Style {})

  keep_hint: List<Text> = if play.phase is :sunk { [] } else { ["k keep"] }
  keys = hints.runs(keep_hint + ["x forget", "[] line"], columns)
  frame.put_row(0, place.top + place.rows, keys)
  place
}

// Returns one run for each row.
fn numbers(play: Play, lab: Lab) -> List<Run> {
  var lines: List<Run> = [
    Run { text: "Moment {play.history.moment}", style: Style { bold: true } },
    Run { text: "Peak at moment {play.history.peak_to_furthest.moment}" },
    Run { text: table_row("", "In cup", "Beyond"), style: dim },
    Run { text: readings("Mine", play, lab), style: mine_style },
  ]

  if lab.kept is some(kept) {
    for text in [readings("Kept", kept, lab)] + settings(kept) {
      lines.push(Run { text, style: kept_style })
    }
  }

  lines
}

fn settings(play: Play) -> List<Text> {
  shot = play.shot
  lines: List<Text> = ["aim {shot.aim}°", "strength {shot.strength}, spread {shot.spread}"]
  if play.hole.slits.is_empty() { return lines }
  index = play.closed_slit else return lines + ["both slits open"]
  lines + ["{course.slit_names[index]} slit closed"]
}

fn readings(name: Str, play: Play, lab: Lab) -> Text {
  table_row(name, odds.percent(play.chance()), odds.percent(lab.beyond(play)))
}

fn table_row(name: Str, in_cup: Str, beyond: Str) -> Text {
  "{name.pad_end(4)} {in_cup.pad_start(7)} {beyond.pad_start(7)}"
}

test "a long count of moments widens the panel, and everything still fits at 80 by 24" {
  layout = Layout.fitting(Frame.new((80, 19)), [Run { text: "Peak at moment 12345678" }])
  expect layout == Layout { green: 41, profiles: 14, panel: 23, has_graphs: true }
}
