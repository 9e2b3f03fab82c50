// The holes.
import ./green { Circle, Feature, Green, Point, Rectangle, circle, rectangle }

pub data Hole {
  name: Text,
  // Enough strokes, on average, for someone who finds a good putt and measures at its peak.
  par: Int,
  // What the hole teaches. It has to fit on two rows of 80 columns.
  note: Text,
  tee: Point = Point { x: 32.0, y: 40.0 },
  cup: Circle,
  features: List<Feature> = [],
  // Gaps between its walls that the student can close, one at a time.
  slits: List<Rectangle> = [],
}

pub fn Hole.green(self, closed_slit: Int? = none) -> Green {
  var features = copy @features
  if closed_slit is some(index) { features.push(:wall(@slits[index])) }
  Green.new(features, @cup)
}

// A hole's slits are listed from the top.
pub const slit_names = ["upper", "lower"]

// What a hole teaches while one of its slits is closed.
pub const one_slit_note = "With one way through, the dark bands beside the cup fill in. Finer "
  + "ripples are echoes off the rail."

pub const holes = [
  open_green,
  bank_shot,
  narrow_gap,
  two_slits,
  tunnel,
  echo_chamber,
  crystal,
  lens,
  bowl,
]

// A strip that runs from rail to rail.
fn fence(left: F64, right: F64) -> Rectangle { rectangle(left, 0.0, right, F64(green.depth)) }

pub const open_green = Hole {
  name: "Open Green",
  par: 2,
  note: "The tighter the ball starts, the less certain its momentum, so the faster it spreads. "
    + "Putt hard, and measure when the meter peaks.",
  cup: circle(112.0, 40.0, 12.0),
}

pub const bank_shot = Hole {
  name: "Bank Shot",
  par: 2,
  note: "A wave banks off a wall like a ball. As it does, it overlaps its own reflection and "
    + "forms stripes half a wavelength apart. Aim at the top rail.",
  cup: circle(116.0, 40.0, 13.0),
  features: [:wall(rectangle(72.0, 32.0, 78.0, 80.0))],
}

pub const narrow_gap = Hole {
  name: "Narrow Gap",
  par: 3,
  note: "A gap fans a wave out: diffraction. A harder putt's shorter waves fan out less. "
    + "A ball can be too wide for the gap, or so tight it spreads before it gets there.",
  cup: circle(102.0, 40.0, 12.0),
  features: [:wall(rectangle(62.0, 0.0, 66.0, 34.0)), :wall(rectangle(62.0, 46.0, 66.0, 80.0))],
}

pub const two_slits = Hole {
  name: "Two Slits",
  par: 5,
  note: "The wave takes both slits and interferes with itself. Close one with s, and the dark "
    + "bands beside the cup fill in. Finer ripples are echoes off the rail.",
  cup: circle(108.0, 40.0, 13.0),
  features: [
    :wall(rectangle(62.0, 0.0, 64.0, 27.0)),
    :wall(rectangle(62.0, 36.0, 64.0, 44.0)),
    :wall(rectangle(62.0, 53.0, 64.0, 80.0)),
  ],
  slits: [rectangle(62.0, 27.0, 64.0, 36.0), rectangle(62.0, 44.0, 64.0, 53.0)],
}

pub const tunnel = Hole {
  name: "The Tunnel",
  par: 4,
  note: "No ordinary ball could climb the purple barrier, even at full strength. A wave leaks "
    + "through it, and the more energy it has, the more gets across.",
  cup: circle(98.0, 40.0, 14.0),
  features: [:barrier(fence(68.0, 70.0), 1.2)],
}

pub const echo_chamber = Hole {
  name: "Echo Chamber",
  par: 3,
  note: "Two barriers can pass more than one would. At the right strength their echoes cancel: "
    + "resonant tunneling. Harder isn't always better.",
  cup: circle(100.0, 40.0, 14.0),
  features: [:barrier(fence(67.0, 68.0), 1.4), :barrier(fence(70.0, 71.0), 1.4)],
}

pub const crystal = Hole {
  name: "The Crystal",
  par: 3,
  note: "Evenly spaced ridges turn back the wavelengths whose echoes add up, and let others by. "
    + "That's a band gap. Compare strength 5 with 7 or 8.",
  cup: circle(118.0, 40.0, 14.0),
  features: [62.0, 68.0, 74.0, 80.0, 86.0, 92.0].map(x => Feature.barrier(fence(x, x + 2.0), 0.4)),
}

pub const lens = Hole {
  name: "The Lens",
  par: 2,
  note: "In a dip the wave speeds up and its wavelength shrinks, so it bends like light in glass. "
    + "This dip gathers it onto a small cup.",
  cup: circle(124.0, 40.0, 7.0),
  features: [:dip(circle(88.0, 40.0, 26.0), 0.45)],
}

pub const bowl = Hole {
  name: "The Bowl",
  par: 2,
  note: "The whole green is a harmonic oscillator, where a wave orbits like a marble and holds "
    + "together. Putt gently, across the slope and not down it.",
  cup: circle(80.0, 16.0, 8.0),
  features: [:dip(circle(80.0, 40.0, 90.0), 1.7)],
}
