// The lab's charts. Each putt has its own, under its name, and they share a scale.
import extra/tui { Frame, Style }
import ./bars
import ./history { History }
import ./lab { Lab }
import ./odds { Odds }
import ./play { Play }

pub data Series { name: Str, style: Style, play: read Play }

const dim = Style { dim: true }
const miss_style = Style { color: :red, bold: true }

const tallest_graph = 12

const scales: List<Odds> = [
  10, 20, 50, 100, 200, 300, 500, 750, 1000, 1500, 2000, 3000, 5000, 7500, 10_000,
]

// Returns the least round number that has room for so many hundredths of a percent.
fn scale_for(highest: F64) -> Odds {
  scales.first_where(scale => F64(scale) >= highest) else odds.certain
}

fn scale_label(scale: Odds) -> Text {
  "{odds.percent(scale).trim_suffix("%").without_trailing_zeros()}%"
}

// Returns how many eighths of a character a value fills, where `scale` fills `room` characters.
fn bar_length(value: F64, scale: Odds, room: Int) -> Int {
  (value / F64(scale) * F64(8 * room)).round().to_int(0, 8 * room) else panic("it's off the scale")
}

// Draws them side by side, with names in the frame's first row, scales in its last, and a strip in
// each row between.
pub fn draw_profiles(edit frame: Frame, all: [Series], lab: Lab) {
  strips = frame.rows - 2
  profiles = all.map(series => lab.profile(series.play, strips).map(it => it * F64(odds.certain)))
  scale = scale_for(profiles.flat_map(profile => profile).max() else 0.0)
  room = frame.columns / all.size - 1
  for at, series in all {
    axis = at * (room + 1)
    frame.put(axis + 1, 0, series.name, series.style)
    for strip, value in profiles[at] {
      frame.put(axis, strip + 1, "│", dim)
      frame.put(axis + 1, strip + 1, bars.horizontal(bar_length(value, scale, room)), series.style)
    }

    label = scale_label(scale)
    frame.put(axis, strips + 1, "└{"─".repeat(room - label.size)}{label}", dim)
  }
}

// Draws the meter's graphs, one above the other. Each has a title and an axis, and the moments that
// they cover are written under the first.
pub fn draw_graphs(edit frame: Frame, all: [Series]) {
  width = min(frame.columns, history.graph_span)
  height = min((frame.rows - 1) / all.size - 2, tallest_graph)
  graphs = all.map(series => series.play.history.in_columns(width))
  scale = scale_for(F64(graphs.flat_map(graph => graph.map(column => column.chance)).max() else 0))
  var top = 0
  for at, series in all {
    frame.put(0, top, "{series.name} in cup, 0-{scale_label(scale)}", series.style)
    axis = top + height + 1
    for x, column in graphs[at] {
      length = bar_length(F64(column.chance), scale, height)
      for level in 0..height {
        frame.put(x, axis - 1 - level, bars.upright_at(length, level), series.style)
      }

      frame.put(x, axis, axis_mark(column.misses), if column.misses > 0 { miss_style } else { dim })
    }

    top = axis + 1
    if at == 0 {
      label_moments(edit frame, top, width, series.play.history)
      top += 1
    }
  }
}

table axis_mark(misses: Int) -> Text {
  0     => "─"
  1     => "x"
  2..=9 => "{misses}"
  else  => "+"
}

// Writes the first and last moments at the ends of a row, and the latest miss between them. What
// doesn't fit is left out whole.
fn label_moments(edit frame: Frame, row: Int, width: Int, past: History) {
  start = past.first_moment()
  (first, last) = ("{start}", "{start + history.graph_span - 1}")
  room = width - first.size - last.size
  if room < 1 { return }
  frame.put(0, row, first, dim)
  frame.put(width - last.size, row, last, dim)

  missed = past.readings.find_last_where(reading => reading.misses > 0)
  middle: Text = if missed is some(at) { "miss at {start + at}" } else { "moments" }
  if room < middle.size + 2 { return }
  style = if missed is none { dim } else { miss_style }
  frame.put(first.size + (room - middle.size) / 2, row, middle, style)
}

test scale_label {
  10     => "0.1%"
  750    => "7.5%"
  1000   => "10%"
  10_000 => "100%"
}
