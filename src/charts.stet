// The lab's charts. Each putt has its own, under its name, and they share a scale.
import extra/tui { Frame, Style }
import ./meter
import ./odds { Odds }
import ./play { Play }
import ./lab { Lab }

pub data Series { name: Str, style: Style, play: read Play }

const dim = Style { dim: true }

const scales: List<Odds> = [
  10, 20, 50, 100, 200, 300, 500, 750, 1000, 1500, 2000, 3000, 5000, 7500, 10_000,
]

// Returns the least round number that has room for so many hundredths of a percent.
fn scale_for(highest: F64) -> Odds {
  scales.first_where(scale => F64(scale) >= highest) else odds.certain
}

fn scale_label(scale: Odds) -> Text {
  "{odds.percent(scale).trim_suffix("%").without_trailing_zeros()}%"
}

// Returns how many eighths of a character a value fills, where `scale` fills `room` characters.
fn eighths(value: F64, scale: Odds, room: Int) -> Int {
  (value / F64(scale) * F64(8 * room)).round().to_int(0, 8 * room) else panic("it's off the scale")
}

// Draws them side by side, with names in the frame's first row, scales in its last, and a strip in
// each row between.
pub fn draw_profiles(edit frame: Frame, all: [Series], lab: Lab) {
  strips = frame.rows - 2
  profiles = all.map(series => lab.profile(series.play, strips).map(it => it * F64(odds.certain)))
  scale = scale_for(profiles.flat_map(profile => profile).max() else 0.0)
  room = frame.columns / all.size - 1
  for at, series in all {
    axis = at * (room + 1)
    frame.put(axis + 1, 0, series.name, series.style)
    for strip, value in profiles[at] {
      frame.put(axis, strip + 1, "│", dim)
      frame.put(axis + 1, strip + 1, meter.bar_of(eighths(value, scale, room)), series.style)
    }

    label = scale_label(scale)
    frame.put(axis, strips + 1, "└{"─".repeat(room - label.size)}{label}", dim)
  }
}

test scale_label {
  10     => "0.1%"
  750    => "7.5%"
  1000   => "10%"
  10_000 => "100%"
}
