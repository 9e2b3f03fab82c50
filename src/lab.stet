// The lab's instruments. They're only ever lent a putt to read, so they can't disturb it. This
// module knows nothing about the screen.
import math
import ./course { Hole }
import ./green
import ./odds { Odds }
import ./play { Play }

// A line across the green, in cells from the left edge. It stays between the rails.
pub type Line = Int where green.rail <= it <= green.width - green.rail

pub type Lab { pub readonly line: Line }

pub fn Lab.new(hole: Hole) -> Lab { Lab { line: starting_line(hole) } }

// Just behind the hole's last wall or barrier, or else in the middle.
fn starting_line(hole: Hole) -> Line {
  edges = hole.features.filter_map(feature => match feature {
    :wall(area) | :barrier(area, _) => area.right.to_int()
    :dip(_, _) => none
  })

  edges.max() else green.width / 2
}

// The line stops at the rails.
pub fn Lab.move_line(edit self, cells: Int) { @line = Line.of(@line + cells) else @line }

// The chance that the ball is to the right of the line.
pub fn Lab.beyond(self, play: Play) -> Odds {
  odds.nearest(math.sum_of(play.ball.rows_from(@line), probability => probability))
}
