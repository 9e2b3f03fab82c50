// What the student sets before a putt.
import ./green { Point }
import ./wave { Packet }

const aim_step = 2

// Degrees counterclockwise from the right of the screen.
pub type Aim = Int where -180 < it <= 180
pub type Strength = Int where 1 <= it <= 9

// The standard deviation of the ball's position, in cells.
pub type Spread = Int where 3 <= it <= 9

pub data Shot { aim: Aim = 0, strength: Strength = 5, spread: Spread = 6 }

pub type Adjustment = turn_left | turn_right | harder | softer | wider | narrower

// The aim goes all the way around. The other settings stop at their ends.
pub fn Shot.adjust(edit self, adjustment: Adjustment) {
  match adjustment {
    :turn_left => @aim = turned(@aim, aim_step)
    :turn_right => @aim = turned(@aim, -aim_step)
    :harder => @strength = Strength.of(@strength + 1) else @strength
    :softer => @strength = Strength.of(@strength - 1) else @strength
    :wider => @spread = Spread.of(@spread + 1) else @spread
    :narrower => @spread = Spread.of(@spread - 1) else @spread
  }
}

fn turned(aim: Aim, degrees: Int) -> Aim { (aim + degrees + 179).floor_mod(360) - 179 }

// The grid can't carry a wave faster than 2. At 1.8, a wavelength is still more than five cells.
pub fn Shot.velocity(self) -> Point {
  speed = 0.45 + 0.15 * F64(@strength)
  angle = F64(@aim).to_radians()
  Point { x: speed * angle.cos(), y: -speed * angle.sin() }
}

pub fn Shot.packet(self, tee: Point) -> Packet {
  Packet { center: tee, velocity: @velocity(), spread: F64(@spread) }
}

test "the aim goes all the way around" {
  var shot = Shot { aim: 180 }
  shot.adjust(:turn_left)
  expect shot.aim == -178
  shot.adjust(:turn_right)
  expect shot.aim == 180
}

test "strength and spread stop at their ends" {
  var shot = Shot {}
  for _ in 0..10 {
    for adjustment in [Adjustment.harder, :narrower] { shot.adjust(adjustment) }
  }

  expect shot == Shot { aim: 0, strength: 9, spread: 3 }
  for _ in 0..10 {
    for adjustment in [Adjustment.softer, :wider] { shot.adjust(adjustment) }
  }

  expect shot == Shot { aim: 0, strength: 1, spread: 9 }
}

test "an aim of 90 degrees is up the screen" {
  velocity = Shot { aim: 90, strength: 9 }.velocity()
  expect velocity.x.is_near(0.0, 1e-12) and velocity.y.is_near(-1.8, 1e-12)
}

test "every aim putts in the direction that the header gives, at the same speed" {
  for aim in -179..=180 {
    velocity = Shot { aim, strength: 9 }.velocity()
    expect (-velocity.y).atan2(velocity.x).to_degrees().is_near(F64(aim), 1e-9)
    expect velocity.x.hypot(velocity.y).is_near(1.8, 1e-12)
  }
}
