// The ball's wave function, and Schrödinger's equation for it.
//
// The units are ħ = 1 and mass = 1/2, with a cell as the unit of length, so on the grid
//
//     i dψ/dt = height · ψ + (4ψ - the sum of ψ in the four neighbors),  and ψ = 0 in a wall.
//
// The 4ψ only turns the phase of the whole wave, which can't be observed, so it's left out.
//
// A step splits the rest into five parts that can each be solved exactly: the heights, and four
// sets of links between neighbors, in which no cell has two links. Each part is a rotation, so a
// step conserves probability and can't go unstable. Applying them forward and then backward makes
// the step accurate to second order (De Raedt's product formula).
import math
import ./green { Green, Grid, Point, cell_at, cell_count, center_of }

const step_time = 0.125
const steps_per_moment = 4

// How much time passes in one call of `advance`.
pub const moment_time = step_time * F64(steps_per_moment)

// A new wave is zero from this distance on, so none of it starts behind a wall that's further away.
pub const packet_reach = 28.0

// Rounding moves the total probability by about 1e-15 in a moment. More than this is a bug.
const max_drift = 1e-10

pub data Complex { re: F64, im: F64 }

const zero = Complex { re: 0.0, im: 0.0 }

fn polar(size: F64, angle: F64) -> Complex {
  Complex { re: size * angle.cos(), im: size * angle.sin() }
}

fn Complex.times(self, other: Complex) -> Complex {
  Complex { re: @re * other.re - @im * other.im, im: @re * other.im + @im * other.re }
}

pub fn Complex.squared_size(self) -> F64 { @re * @re + @im * @im }

// Two neighboring cells, neither of them a wall. The wave only moves along links.
data Link { first: Int, second: Int }

// A green, in the form that a step needs.
pub type Medium { link_sets: List<List<Link>>, phase_turns: Grid<Complex> }

spec fn Link.is_open_on(self, lawn: Green) -> Bool {
  0 <= @first < @second < cell_count
    and (@second == @first + 1 or @second == @first + green.width)
    and lawn.terrain[@first] is not :wall
    and lawn.terrain[@second] is not :wall
}

spec fn are_open_on(link_sets: [List<Link>], lawn: Green) -> Bool {
  every links in link_sets {
    every link in links { link.is_open_on(lawn) }
  }
}

// No link enters a wall or jumps over one, and nothing happens inside one.
pub spec fn Medium.has_walls_of(self, lawn: Green) -> Bool {
  are_open_on(@link_sets, lawn) and every cell in 0..cell_count {
    if lawn.terrain[cell] is :wall { @phase_turns[cell] == Complex { re: 1.0, im: 0.0 } }
  }
}

spec fn are_zero_in_walls(amplitudes: [Complex], lawn: Green) -> Bool {
  amplitudes.size == cell_count and every cell in 0..cell_count {
    if lawn.terrain[cell] is :wall { amplitudes[cell] == Complex { re: 0.0, im: 0.0 } }
  }
}

pub spec fn Wave.is_outside_walls(self, lawn: Green) -> Bool {
  are_zero_in_walls(@amplitudes, lawn)
}

pub fn Medium.new(lawn: Green) -> Medium {
  claim result.has_walls_of(lawn)

  var link_sets = List.filled(4, List<Link>())
  for row in 0..green.depth {
    invariant are_open_on(link_sets, lawn)

    for column in 0..green.width {
      first = cell_at(column, row)
      if lawn.terrain[first] is :wall { continue }

      // The rail keeps both of these on the grid.
      right = cell_at(column + 1, row)
      below = cell_at(column, row + 1)
      if lawn.terrain[right] is not :wall {
        link_sets[column % 2].push(Link { first, second: right })
      }

      if lawn.terrain[below] is not :wall {
        link_sets[2 + row % 2].push(Link { first, second: below })
      }
    }
  }

  Medium { link_sets, phase_turns: lawn.terrain.map(terrain => phase_turn(terrain)) }
}

fn phase_turn(terrain: green.Terrain) -> Complex {
  match terrain {
    :wall => Complex { re: 1.0, im: 0.0 }
    :barrier(height) | :grass(height) => polar(1.0, -height * step_time)
  }
}

// How a wave starts. `spread` is the standard deviation of its position along each axis.
pub data Packet { center: Point, velocity: Point, spread: F64 }

pub type Wave { pub readonly amplitudes: Grid<Complex> }

// Returns a Gaussian wave packet, tapered to zero at `packet_reach`.
pub fn Wave.new(packet: Packet, lawn: Green) -> Wave {
  require packet.velocity.x.abs() < 2.0, packet.velocity.y.abs() < 2.0

  claim result.is_outside_walls(lawn)

  // On a grid, wave number k travels at 2 sin k and not at 2k. Inverting that for each axis sends
  // the wave where it was aimed.
  wave_number = Point { x: (packet.velocity.x / 2.0).asin(), y: (packet.velocity.y / 2.0).asin() }
  var ball = Wave {
    amplitudes: List.filled_by(cell_count, cell => {
      point = center_of(cell)
      distance = point.distance_to(packet.center)
      if distance >= packet_reach or lawn.terrain[cell] is :wall { return zero }
      bell = (-(distance / (2.0 * packet.spread)).powi(2)).exp()
      taper = 1.0 - (distance / packet_reach).powi(12)
      polar(bell * taper, wave_number.x * point.x + wave_number.y * point.y)
    }),
  }

  ball.rescale(ball.total())
  ball
}

// The probability that the ball is in this cell.
pub fn Wave.density(self, cell: Int) -> F64 { @amplitudes[cell].squared_size() }

pub fn Wave.total(self) -> F64 {
  math.sum_of(@amplitudes, amplitude => amplitude.squared_size())
}

// Moves the wave on by one moment.
pub fn Wave.advance(edit self, medium: Medium) {
  // No moment ends without the check. The limit is written out, so that `max_drift` can't move it.
  claim Wave.rescale called
  claim before Wave.rescale(ball, total) {
    identical(total, ball.total()) and (total - 1.0).abs() <= 1e-10
  }

  claim every lawn: Green {
    if medium.has_walls_of(lawn) and (old self).is_outside_walls(lawn) { @is_outside_walls(lawn) }
  }

  for _ in 0..steps_per_moment { step(edit @amplitudes, medium) }

  // Rounding errors would add up without limit, so they're divided out. The test before that keeps
  // the division from hiding a real leak.
  total = @total()
  if not total.is_near(1.0, max_drift) { panic("the wave's total probability changed") }
  @rescale(total)
}

pub fn Wave.probability_in_cup(self, lawn: Green) -> F64 {
  var sum = 0.0
  for cell, is_in_cup in lawn.is_in_cup {
    if is_in_cup { sum += @density(cell) }
  }

  sum
}

// The probability in each row, from the top, of the cells from `first_column` to the right edge.
pub fn Wave.rows_from(self, first_column: Int) -> List<F64> {
  List.filled_by(green.depth, row => {
    cells = @amplitudes[cell_at(first_column, row)..cell_at(green.width, row)]
    math.sum_of(cells, amplitude => amplitude.squared_size())
  })
}

// The probability inside the cup's rim, or outside it.
fn Wave.probability_on_side(self, lawn: Green, is_inside: Bool) -> F64 {
  math.sum_of_pairs(@amplitudes, lawn.is_in_cup, (amplitude, is_in_cup) => {
    if is_in_cup == is_inside { amplitude.squared_size() } else { 0.0 }
  })
}

// On one side of the rim, this wave is `earlier` times a single real number, which is the one that
// gives that side all the probability. So no peak, fringe or phase has moved there.
pub spec fn Wave.keeps_shape_of(self, earlier: Wave, lawn: Green, is_inside: Bool) -> Bool {
  factor = 1.0 / earlier.probability_on_side(lawn, is_inside).sqrt()
  every cell in 0..cell_count {
    if lawn.is_in_cup[cell] == is_inside {
      identical(@amplitudes[cell].re, earlier.amplitudes[cell].re * factor)
        and identical(@amplitudes[cell].im, earlier.amplitudes[cell].im * factor)
    }
  }
}

// Keeps only the part of the wave that agrees with a measurement, and rescales it. That part must
// hold some probability, as it does for any outcome whose odds weren't zero.
pub fn Wave.collapse(edit self, lawn: Green, was_in_cup: Bool) {
  claim every cell in 0..cell_count {
    if lawn.is_in_cup[cell] != was_in_cup { @amplitudes[cell] == zero }
  }

  claim @keeps_shape_of(old self, lawn, was_in_cup)
  claim if (old self).is_outside_walls(lawn) { @is_outside_walls(lawn) }

  @rescale(@probability_on_side(lawn, was_in_cup))
  for cell in 0..cell_count {
    if lawn.is_in_cup[cell] != was_in_cup { @amplitudes[cell] = zero }
  }
}

// Makes the total probability 1, given what it is now.
fn Wave.rescale(edit self, total: F64) {
  // This keeps the factor finite. Odds of 0.01%, the least that can hit, leave a total of 5e-5.
  require 1e-30 <= total <= 1e30

  claim every cell in 0..cell_count {
    if (old @amplitudes)[cell] == zero { @amplitudes[cell] == zero }
  }

  factor = 1.0 / total.sqrt()
  prove factor.is_finite()  // So zero times it is zero.
  for edit amplitude in @amplitudes {
    amplitude = Complex { re: amplitude.re * factor, im: amplitude.im * factor }
  }
}

fn step(edit amplitudes: [Complex], medium: Medium) {
  claim every lawn: Green {
    if medium.has_walls_of(lawn) and are_zero_in_walls(old amplitudes, lawn) {
      are_zero_in_walls(amplitudes, lawn)
    }
  }

  for links in medium.link_sets { flow_for_half_step(edit amplitudes, links) }
  for cell, turn in medium.phase_turns { amplitudes[cell] = amplitudes[cell].times(turn) }
  for links in reverse medium.link_sets { flow_for_half_step(edit amplitudes, links) }
}

// Two cells by themselves have the exact solution a' = a cos t + i b sin t, and the same for b.
fn flow_for_half_step(edit amplitudes: [Complex], links: [Link]) {
  claim every lawn: Green {
    if (every link in links { link.is_open_on(lawn) }) and are_zero_in_walls(old amplitudes, lawn) {
      are_zero_in_walls(amplitudes, lawn)
    }
  }

  cos = (step_time / 2.0).cos()
  sin = (step_time / 2.0).sin()
  for link in links {
    a = amplitudes[link.first]
    b = amplitudes[link.second]
    amplitudes[link.first] = Complex { re: cos * a.re - sin * b.im, im: cos * a.im + sin * b.re }
    amplitudes[link.second] = Complex { re: cos * b.re - sin * a.im, im: cos * b.im + sin * a.re }
  }
}
