// The holes.
import ./green { Circle, Feature, Green, Point, circle }

pub data Hole {
  name: Text,
  par: Int,
  // What the hole teaches. It has to fit on two rows of 80 columns.
  note: Text,
  tee: Point,
  cup: Circle,
  features: List<Feature> = [],
}

pub fn Hole.green(self) -> Green { Green.new(@features, @cup) }

pub const open_green = Hole {
  name: "Open Green",
  par: 2,
  note: "The tighter the ball starts, the less certain its momentum, so the faster it spreads. "
    + "Putt wide and hard, and measure when the meter peaks.",
  tee: Point { x: 32.0, y: 40.0 },
  cup: circle(112.0, 40.0, 12.0),
}
