// These check that each hole is fair, and that it shows what its note says.
import ./shot { Shot }
import ./wave { Medium, Wave }

fn rolled(hole: Hole, shot: Shot, moments: Int) -> Wave {
  lawn = hole.green()
  medium = Medium.new(lawn)
  var ball = Wave.new(shot.packet(hole.tee), lawn)
  for _ in 0..moments { ball.advance(medium) }
  ball
}

// The best chance on the wave's first pass.
fn peak(hole: Hole, shot: Shot) -> F64 {
  lawn = hole.green()
  medium = Medium.new(lawn)
  var ball = Wave.new(shot.packet(hole.tee), lawn), best = 0.0
  for _ in 0..160 {
    ball.advance(medium)
    best = max(best, ball.probability_in_cup(lawn))
  }

  best
}

fn share_beyond(ball: Wave, column: Int) -> F64 {
  var share = 0.0
  for cell in 0..green.cell_count {
    if cell % green.width >= column { share += ball.density(cell) }
  }

  share
}

table good_shot(name: Str) -> Shot {
  "Bank Shot"    => Shot { aim: 42, strength: 9, spread: 8 }
  "Narrow Gap"   => Shot { strength: 9, spread: 4 }
  "Two Slits"    => Shot { strength: 9, spread: 8 }
  "Echo Chamber" => Shot { strength: 7, spread: 8 }
  "The Crystal"  => Shot { strength: 8, spread: 9 }
  "The Bowl"     => Shot { aim: 90, strength: 2, spread: 9 }
  else           => Shot { strength: 9, spread: 6 }
}

test "a good putt makes par on average" {
  hole = holes[each(0..holes.size)]
  expect peak(hole, good_shot(hole.name)) * F64(hole.par) >= 1.0
}

test "no wave starts in the cup, in a barrier or against a wall" {
  hole = holes[each(0..holes.size)]
  lawn = hole.green()
  for cell, terrain in lawn.terrain {
    if green.center_of(cell).distance_to(hole.tee) < wave.packet_reach {
      expect terrain is :grass(_) and not lawn.is_in_cup[cell]
    }
  }
}

test "Open Green: the tightest ball spreads too fast" {
  expect peak(open_green, Shot { spread: 3 }) < 0.5 * peak(open_green, Shot { spread: 7 })
}

test "Bank Shot: the straight putt is blocked" { expect peak(bank_shot, Shot {}) < 0.1 }

test "Narrow Gap: a hard putt at spread 4 beats a softer one and a wider one" {
  best = peak(narrow_gap, Shot { strength: 9, spread: 4 })
  expect peak(narrow_gap, Shot { strength: 5, spread: 4 }) < 0.7 * best
  expect peak(narrow_gap, Shot { strength: 9, spread: 9 }) < 0.7 * best
}

// Rolls a putt at the gap until its middle would be so many cells from the tee. A moment is half a
// unit of time.
fn at_the_gap(shot: Shot, cells: F64) -> Wave {
  rolled(narrow_gap, shot, (cells / shot.velocity().x * 2.0).to_int() else panic("it has no speed"))
}

test "Narrow Gap: a ball can be too tight at any strength, and too wide from strength 3 up" {
  strength = each(1..=9)
  through = List.filled_by(7, wider => {
    share_beyond(at_the_gap(Shot { strength, spread: 3 + wider }, 90.0), 66)
  })

  best = through.max() else panic("there are seven")
  expect through[0] < 0.95 * best
  if strength >= 3 { expect through[6] < 0.95 * best }
}

test "Narrow Gap: at any spread, a harder putt fans out less behind the gap" {
  spread = each(3..=9)
  widths = [1, 3, 5, 7, 9].map(strength => {
    rows = at_the_gap(Shot { strength, spread }, 60.0).rows_from(66)
    var squares = 0.0, total = 0.0
    for row, probability in rows {
      squares += probability * (F64(row) - 39.5).powi(2)
      total += probability
    }

    squares / total
  })

  for at in 1..widths.size { expect widths[at] < widths[at - 1] }
}

// Returns the rows in which a column isn't wall.
fn open_rows(lawn: Green, column: Int) -> List<Int> {
  List
    .filled_by(green.depth, row => row)
    .filter(row => lawn.terrain[green.cell_at(column, row)] is not :wall)
}

test "Two Slits: the slits are the only ways through, and closing one seals all of it" {
  column = each(62, 63)
  upper = List.filled_by(9, row => 27 + row)
  lower = List.filled_by(9, row => 44 + row)
  expect open_rows(two_slits.green(), column) == upper + lower
  expect open_rows(two_slits.green(0), column) == lower
  expect open_rows(two_slits.green(1), column) == upper
}

test "Narrow Gap: the gap is the only way through" {
  expect open_rows(narrow_gap.green(), each(62..66)) == List.filled_by(12, row => 34 + row)
}

test "there's no way around a barrier, so what gets past one has gone through it" {
  lawn = each(tunnel, echo_chamber, crystal).green()
  for cell, terrain in lawn.terrain {
    if terrain is :barrier(_) {
      for neighbor in [cell - green.width, cell + green.width] {
        expect lawn.terrain[neighbor] == terrain or lawn.terrain[neighbor] is :wall
      }
    }
  }
}

test "The Tunnel: the barrier is above the hardest putt's energy, and more energy leaks more" {
  [:barrier(_, height)] = tunnel.features else panic("it has one barrier")
  speed = Shot { strength: 9 }.velocity().x
  expect 2.0 - (4.0 - speed * speed).sqrt() < height

  [soft, medium, hard] = [3, 6, 9].map(strength => {
    share_beyond(rolled(tunnel, Shot { strength, spread: 9 }, 150), 70)
  }) else panic("three putts")

  expect 0.01 < soft < 0.5 * medium and medium < 0.5 * hard
}

test "Echo Chamber: two barriers pass more than one, but only at the right strength" {
  one_barrier = Hole { ..echo_chamber, features: [echo_chamber.features[0]] }
  resonant = Shot { strength: 6, spread: 9 }
  through_two = share_beyond(rolled(echo_chamber, resonant, 130), 71)
  expect through_two > 1.3 * share_beyond(rolled(one_barrier, resonant, 130), 71)
  expect through_two
    > 2.0 * share_beyond(rolled(echo_chamber, Shot { ..resonant, strength: 9 }, 130), 71)
}

test "The Crystal: strength 5 is in a band gap" {
  expect peak(crystal, Shot { strength: 5 }) < 0.2 * peak(crystal, Shot { strength: 7 })
}

test "The Lens: the dip more than doubles the chance" {
  expect peak(lens, Shot {}) > 2.0 * peak(Hole { ..lens, features: [] }, Shot {})
}

test "The Bowl: a gentle putt comes back to the tee in one piece, and a straight one misses" {
  // An oscillator with this curve has a period of 434 moments. The grid adds a little.
  ball = rolled(bowl, Shot { aim: 90, strength: 1 }, 450)
  expect ball.probability_in_cup(Green.new([], circle(32.0, 40.0, 20.0))) > 0.9
  expect peak(bowl, Shot {}) < 0.02
}
