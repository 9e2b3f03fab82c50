// Draws the green and the wave. Each character is two pixels, one above the other, so pixels are
// about square.
import colors { ColorSupport }
import math
import extra/tui { Frame }
import ./green { Green, Point, cell_at }
import ./palette { Glow, Pixel, Surface }
import ./play { Play }
import ./wave { Wave }

// The green is stretched to fill the frame, but by no more than this, so the cup stays roundish.
const max_stretch = 1.5

// A slope is drawn as bands of two shades, each this much higher than the last.
const contour_step = 0.1

// The size of the picture, in pixels.
data Viewport { columns: Int, rows: Int }

fn Viewport.fitting(frame: Frame) -> Viewport {
  shape = F64(green.width) / F64(green.depth)
  widest = F64(frame.rows * 2) * shape * max_stretch
  tallest = F64(frame.columns) / shape * max_stretch
  Viewport {
    columns: widest.to_int_clamped(0, frame.columns),
    rows: 2 * (tallest / 2.0).to_int_clamped(0, frame.rows),
  }
}

// Returns the first cell and the end of the cells that a pixel covers along one axis. That's at
// least one cell, and every cell belongs to some pixel.
fn cells_under(pixel: Int, pixels: Int, cells: Int) -> (Int, Int) {
  first = (2 * pixel * cells + pixels) / (2 * pixels)
  end = (2 * (pixel + 1) * cells + pixels) / (2 * pixels)
  if first < end { return (first, end) }
  nearest = (2 * pixel + 1) * cells / (2 * pixels)
  (nearest, nearest + 1)
}

fn surface_of(lawn: Green, cell: Int) -> Surface {
  match lawn.terrain[cell] {
    :wall => :wall
    :barrier(_) => :barrier
    :grass(height) if not lawn.is_in_cup[cell] => {
      if (height / contour_step).floor().floor_mod(2.0) == 0.0 { :grass } else { :contour }
    }
    :grass(_) => {
      is_inner = [-1, 1, -green.width, green.width].all(step => lawn.is_in_cup[cell + step])
      if is_inner { :cup } else { :rim }
    }
  }
}

fn surface_under(lawn: Green, viewport: Viewport, x: Int, y: Int) -> Surface {
  (left, right) = cells_under(x, viewport.columns, green.width)
  (top, bottom) = cells_under(y, viewport.rows, green.depth)
  var shown = Surface.grass
  for row in top..bottom {
    for column in left..right {
      shown = palette.more_prominent(shown, surface_of(lawn, cell_at(column, row)))
    }
  }

  shown
}

// Blends the four cells around a point, so the wave is smooth in a large window.
fn density_at(ball: Wave, point: Point) -> F64 {
  (column, right_share) = between_cells(point.x, green.width)
  (row, lower_share) = between_cells(point.y, green.depth)
  upper = cell_at(column, row)
  lower = cell_at(column, row + 1)
  blend(
    blend(ball.density(upper), ball.density(upper + 1), right_share),
    blend(ball.density(lower), ball.density(lower + 1), right_share),
    lower_share,
  )
}

// Returns the cell whose center comes before a position, and how far it is to the next center.
fn between_cells(position: F64, cells: Int) -> (Int, F64) {
  before = (position - 0.5).floor().to_int_clamped(0, cells - 2)
  (before, position - 0.5 - F64(before))
}

fn blend(from: F64, to: F64, share: F64) -> F64 { from + (to - from) * share }

// The density where the ball is likely to be. Brightness is relative to this, so that a wave that
// has spread is still easy to see. Unlike the peak, it doesn't jump from moment to moment.
fn typical_density(ball: Wave) -> F64 {
  math.sum_of(ball.amplitudes, amplitude => amplitude.squared_size().powi(2))
}

// The square root brings out faint fringes beside a bright reflection.
fn glow(density: F64, typical: F64) -> Glow {
  brightness = (0.85 * (max(density, 0.0) / typical).sqrt()).tanh()
  (brightness * F64(palette.brightest)).round().to_int_clamped(0, palette.brightest)
}

// Returns the picture's pixels, as a list of rows.
fn pixels_of(play: Play, viewport: Viewport) -> List<List<Pixel>> {
  x_scale = F64(viewport.columns) / F64(green.width)
  y_scale = F64(viewport.rows) / F64(green.depth)
  typical = typical_density(play.ball)
  var pixels = List.filled_by(viewport.rows, y => List.filled_by(viewport.columns, x => {
    center = Point { x: (F64(x) + 0.5) / x_scale, y: (F64(y) + 0.5) / y_scale }
    Pixel {
      surface: surface_under(play.lawn.value, viewport, x, y),
      glow: glow(density_at(play.ball, center), typical),
    }
  }))

  if play.phase is :aiming {
    for dot in aim_line(play) {
      x = (dot.x * x_scale).floor().to_int_clamped()
      y = (dot.y * y_scale).floor().to_int_clamped()
      if 0 <= x < viewport.columns and 0 <= y < viewport.rows { pixels[y][x].surface = :aim }
    }
  }

  pixels
}

pub fn draw(edit frame: Frame, play: Play, support: ColorSupport) {
  viewport = Viewport.fitting(frame)
  pixels = pixels_of(play, viewport)
  left = (frame.columns - viewport.columns) / 2
  top = (frame.rows - viewport.rows / 2) / 2
  for row in 0..viewport.rows / 2 {
    for x in 0..viewport.columns {
      character = palette.stacked(pixels[2 * row][x], pixels[2 * row + 1][x], support)
      frame.put(left + x, top + row, character.text, character.style)
    }
  }
}

// Where the middle of the wave would be at even intervals, if nothing were in its way.
fn aim_line(play: Play) -> List<Point> {
  velocity = play.shot.velocity()
  List.filled_by(9, dot => {
    time = 4.0 * F64(dot)
    Point { x: play.hole.tee.x + velocity.x * time, y: play.hole.tee.y + velocity.y * time }
  })
}
