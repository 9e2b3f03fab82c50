import runtime
import sim
import tasks
import ./course
import ./green { Feature, circle, rectangle }

fn green_with(features: [Feature]) -> Green { Green.new(features, circle(120.0, 40.0, 10.0)) }

fn packet_at(x: F64, velocity: (F64, F64), spread: F64) -> Packet {
  Packet { center: Point { x, y: 40.0 }, velocity: Point { x: velocity.0, y: velocity.1 }, spread }
}

fn rolled(packet: Packet, lawn: Green, time: F64) -> Wave {
  medium = Medium.new(lawn)
  var ball = Wave.new(packet, lawn)
  for _ in 0..((time / moment_time).to_int() else panic("bad time")) { ball.advance(medium) }
  ball
}

// The average of `f` over where the ball might be.
fn Wave.mean(self, f: fn(Point) -> F64) -> F64 {
  var sum = 0.0
  for cell in 0..cell_count { sum += @density(cell) * f(center_of(cell)) }
  sum
}

fn Wave.share_beyond(self, x: F64) -> F64 {
  @mean(point => if point.x > x { 1.0 } else { 0.0 })
}

// A plain solver, which shares nothing with the real one: the Taylor series of exp(-iHt).
fn plain_moment(start: [Complex], lawn: Green) -> List<Complex> {
  var sum = copy start, term = copy start
  for order in 1..=14 {
    term = List.filled_by(cell_count, cell => {
      height = match lawn.terrain[cell] {
        :wall => return Complex { re: 0.0, im: 0.0 }
        :barrier(level) | :grass(level) => level
      }

      var re = height * term[cell].re, im = height * term[cell].im
      for neighbor in [cell - 1, cell + 1, cell - 160, cell + 160] {
        re -= term[neighbor].re
        im -= term[neighbor].im
      }

      Complex { re: im * 0.5 / F64(order), im: -re * 0.5 / F64(order) }
    })

    for cell, part in term {
      sum[cell] = Complex { re: sum[cell].re + part.re, im: sum[cell].im + part.im }
    }
  }

  sum
}

fn obstacle_course() -> Green {
  green_with([
    :wall(rectangle(61.0, 20.0, 66.0, 39.0)),
    :barrier(rectangle(62.0, 43.0, 64.0, 70.0), 1.4),
  ])
}

test "the wave agrees with a plain solver, among walls and barriers" {
  lawn = obstacle_course()
  packet = packet_at(44.0, (1.6, 0.3), 4.0)
  var expected = Wave.new(packet, lawn).amplitudes
  for _ in 0..40 { expected = plain_moment(expected, lawn) }

  ball = rolled(packet, lawn, 20.0)
  var misplaced = 0.0
  for cell, amplitude in expected {
    misplaced += (ball.density(cell) - amplitude.re.powi(2) - amplitude.im.powi(2)).abs() / 2.0
  }

  expect misplaced < 0.01
}

// The most that the odds of any experiment could differ between two waves. Unlike a comparison of
// densities, it sees a wrong phase before that has moved any probability.
fn difference(a: [Complex], b: [Complex]) -> F64 {
  var re = 0.0, im = 0.0
  for cell in 0..cell_count {
    re += a[cell].re * b[cell].re + a[cell].im * b[cell].im
    im += a[cell].re * b[cell].im - a[cell].im * b[cell].re
  }

  (1.0 - re * re - im * im).abs().sqrt()
}

test "the wave agrees with a plain solver on every hole, in its dips too" {
  lawn = course.holes[each(0..course.holes.size)].green()

  // This crosses from column 48 to 88, where each hole has its features.
  packet = packet_at(48.0, (1.6, 0.3), 3.0)
  var expected = Wave.new(packet, lawn).amplitudes
  for _ in 0..50 { expected = plain_moment(expected, lawn) }

  // Splitting the step into parts accounts for about 0.01.
  expect difference(rolled(packet, lawn, 25.0).amplitudes, expected) < 0.02
}

test "a free wave travels at the velocity that it was given" {
  velocity = each((1.8, 0.0), (-1.0, 0.0), (1.5, -0.7))
  ball = rolled(packet_at(80.0, velocity, 6.0), green_with([]), 15.0)
  expect ball.mean(point => point.x).is_near(80.0 + 15.0 * velocity.0, 0.2)
  expect ball.mean(point => point.y).is_near(40.0 + 15.0 * velocity.1, 0.2)
}

test "a free wave spreads as the textbook says, faster if it starts narrow" {
  spread = each(3.0, 6.0)
  ball = rolled(packet_at(40.0, (1.0, 0.0), spread), green_with([]), 25.0)
  width = ball.mean(point => (point.y - 40.0).powi(2)).sqrt()
  expect width.is_near(spread.hypot(25.0 / spread), 0.15)
}

test "nothing gets through a wall, however thin" {
  lawn = green_with([:wall(rectangle(60.0, 0.0, 61.0, 80.0))])
  ball = rolled(packet_at(30.0, (1.8, 0.0), 9.0), lawn, 35.0)
  expect ball.share_beyond(60.0) == 0.0
  expect ball.mean(point => point.x) < 40.0
}

// The textbook's transmission through a barrier of some cells, for a wave on a grid.
fn transmission(speed: F64, height: F64, cells: F64) -> F64 {
  energy = 2.0 - (4.0 - speed * speed).sqrt()
  decay = (1.0 + (height - energy) / 2.0).acosh()
  1.0 / (1.0 + (height * (decay * cells).sinh() / (speed * decay.sinh())).powi(2))
}

test "a wave tunnels through a barrier above its energy, as the textbook says" {
  cells = each(1.0, 2.0, 3.0)
  lawn = green_with([:barrier(rectangle(60.0, 0.0, 60.0 + cells, 80.0), 1.5)])
  ball = rolled(packet_at(30.0, (1.6, 0.0), 9.0), lawn, 45.0)
  expect (ball.share_beyond(60.0) / transmission(1.6, 1.5, cells)).is_near(1.0, 0.06)
}

test "steps conserve probability by themselves, with no rescaling" {
  lawn = obstacle_course()
  medium = Medium.new(lawn)
  var ball = Wave.new(packet_at(44.0, (1.6, 0.3), 4.0), lawn)
  for _ in 0..400 { step(edit ball.amplitudes, medium) }
  expect ball.total().is_near(1.0, 1e-12)
}

// Returns a level green on which each moment multiplies the total probability by `1 + gain`.
fn leaky_medium(gain: F64) -> Medium {
  var medium = Medium.new(green_with([]))
  for edit turn in medium.phase_turns { turn.re *= (1.0 + gain).pow(1.0 / 8.0) }
  medium
}

fn moment_on(medium: Medium) -> Wave {
  var ball = Wave.new(packet_at(44.0, (1.6, 0.3), 4.0), green_with([]))
  ball.advance(medium)
  ball
}

test "a leak of more than 1e-10 in a moment panics, and isn't divided out" {
  medium = leaky_medium(each(1.1e-10, -1.1e-10, 0.5, F64.infinity()))
  sim.allow_panics(1)
  expect tasks.isolated(f: () => moment_on(medium)) fails tasks.StopReport { reason: :panic, .. }
  stop = runtime.last_stop() else panic("it wasn't stopped")
  expect stop.message.contains("total probability changed")
}

test "a smaller drift is divided out" {
  expect moment_on(leaky_medium(each(0.9e-10, -0.9e-10))).mean(_ => 1.0).is_near(1.0, 1e-13)
}

test "the probability in the cup is the Gaussian's share of that circle" {
  lawn = green_with([])
  ball = Wave.new(packet_at(120.0, (1.0, 0.0), 6.0), lawn)
  expect ball.probability_in_cup(lawn).is_near(1.0 - (-100.0 / 72.0).exp(), 0.005)
}

test "a measurement empties one side of the rim, and scales the other evenly" {
  was_in_cup = each(false, true)
  lawn = green_with([])
  before = rolled(packet_at(100.0, (1.5, 0.2), 6.0), lawn, 10.0)
  in_cup = before.probability_in_cup(lawn)
  scale = 1.0 / (if was_in_cup { in_cup } else { 1.0 - in_cup }).sqrt()

  var after = copy before
  after.collapse(lawn, was_in_cup)
  expect after.total().is_near(1.0, 1e-13)
  for cell, amplitude in before.amplitudes {
    is_inside = center_of(cell).distance_to(Point { x: 120.0, y: 40.0 }) < 10.0
    factor = if is_inside == was_in_cup { scale } else { 0.0 }
    expect after.amplitudes[cell].re.is_near(amplitude.re * factor, 1e-14)
    expect after.amplitudes[cell].im.is_near(amplitude.im * factor, 1e-14)
  }
}

test "the total stays 1 through a long run with many misses" {
  lawn = obstacle_course()
  medium = Medium.new(lawn)
  var ball = Wave.new(packet_at(30.0, (1.6, 0.3), 4.0), lawn)
  for moment in 0..2000 {
    ball.advance(medium)
    if moment % 7 == 0 { ball.collapse(lawn, was_in_cup: false) }
    expect ball.mean(_ => 1.0).is_near(1.0, 1e-13)
  }
}
