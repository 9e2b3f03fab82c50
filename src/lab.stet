// The lab's line and its kept putt. The student's putt is only ever lent to it to read, so it can't
// disturb that. This module knows nothing about the screen.
import math
import ./course { Hole }
import ./green
import ./odds { Odds }
import ./play { Play }

// A line across the green, in cells from the left edge. It stays between the rails.
pub type Line = Int where green.rail <= it <= green.width - green.rail

pub type Lab {
  pub readonly line: Line,
  // A second putt, on a green of its own, that only `follow` moves.
  pub readonly kept: Play? = none,
}
  claim if @kept is some(putt) { putt.measured is none }

// The kept putt has the very wave and green of any putt with its settings that's been played to the
// same moment without measuring, however either got there. So it reads the same.
pub proof fn kept_is_as_played(lab: Lab, played: Play) {
  claim if lab.kept is some(kept)
      and kept.has_settings_of(played)
      and kept.history.moment == played.history.moment
      and played.measured is none {
    identical(kept.ball, played.ball) and identical(kept.lawn.value, played.lawn.value)
  }
}

// Whether both keep a putt with the same settings, or neither keeps one.
pub spec fn Lab.keeps_same_putt_as(self, other: Lab) -> Bool {
  if @kept is some(putt) {
    other.kept is some(earlier) and putt.has_settings_of(earlier)
  } else {
    other.kept is none
  }
}

pub fn Lab.new(hole: Hole) -> Lab { Lab { line: starting_line(hole) } }

// Just behind the hole's last wall or barrier, or else in the middle.
fn starting_line(hole: Hole) -> Line {
  edges = hole.features.filter_map(feature => match feature {
    :wall(area) | :barrier(area, _) => area.right.to_int()
    :dip(_, _) => none
  })

  edges.max() else green.width / 2
}

// The line stops at the rails.
pub fn Lab.move_line(edit self, cells: Int) { @line = Line.of(@line + cells) else @line }

// Keeps a putt with the same settings, on the tee, in place of any other.
pub fn Lab.keep(edit self, play: Play) {
  claim @kept is some(putt) and putt.has_settings_of(play)

  @kept = Play.new(play.hole, shot: play.shot, closed_slit: play.closed_slit)
}

pub fn Lab.forget(edit self) { @kept = none }

// Brings the kept putt to any moment, by the cheapest way that gets there. An event only moves the
// student's putt by a moment or two, or back to the tee, so this takes one moment's work at most.
pub fn Lab.follow(edit self, moment: Int) {
  require moment >= 0

  claim @line == old @line and @keeps_same_putt_as(old self)
  claim if @kept is some(putt) { putt.history.moment == moment }

  edit kept = @kept else return

  // If the kept putt's last move was a tick, it takes that back. This serves when the student's
  // tick was undone, and for the first `,` after going forward.
  if kept.history.moment > moment { kept.undo_tick() }

  // This serves for any other `,`, and for one that came with an undone tick. Moment 0 is left to
  // the next line, since the student may have gone back to the tee.
  if kept.history.moment == moment + 1 and moment > 0 { kept.step_back() }

  // This serves for `r`, `s` and a `,` to moment 0. For a longer way back, which no key asks for,
  // the loop then plays the putt again.
  if kept.history.moment > moment { kept.return_to_tee() }

  while kept.history.moment < moment {
    kept.roll()
    kept.tick()
  }
}

// The chance that the ball is to the right of the line.
pub fn Lab.beyond(self, play: Play) -> Odds {
  odds.nearest(math.sum_of(play.ball.rows_from(@line), probability => probability))
}

// The probability to the right of the line, in equally deep strips from top to bottom. A row of
// cells that lies in several strips is shared out among them.
pub fn Lab.profile(self, play: Play, strips: Int) -> List<F64> {
  rows = play.ball.rows_from(@line)
  List.filled_by(strips, strip => {
    var sum = 0.0
    for row, probability in rows {
      // In these units a row is `strips` deep, and a strip is `green.depth` deep.
      top = max(row * strips, strip * green.depth)
      bottom = min((row + 1) * strips, (strip + 1) * green.depth)
      if top < bottom { sum += probability * F64(bottom - top) / F64(strips) }
    }

    sum
  })
}
