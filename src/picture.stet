// Draws the green and the wave. Each character is two pixels, one above the other, so pixels are
// about square.
import colors { ColorSupport }
import math
import extra/tui { Frame }
import ./bands { Band }
import ./green { Green, Point, cell_at }
import ./palette { Glow, Pixel, Surface }
import ./play { Play }
import ./wave { Wave }

// The green is stretched to fill the frame, but by no more than this, so the cup stays roundish.
const max_stretch = 1.5

// A dip is drawn as rings with plain grass between them. Each of those spans this much height.
const ring_height = 0.1

// Where the picture is in a frame, in characters.
pub data Place { left: Int = 0, top: Int = 0, columns: Int, rows: Int }

fn Place.pixel_rows(self) -> Int { 2 * @rows }

// The picture is as large as it can be, and in the middle.
fn Place.fitting(frame: Frame, lawn: Green) -> Place {
  shape = F64(green.width) / F64(green.depth)
  widest = F64(frame.rows * 2) * shape * max_stretch
  tallest = F64(frame.columns) / shape * max_stretch
  columns = trimmed_width(widest.to_int_clamped(0, frame.columns), lawn)
  rows = (tallest / 2.0).to_int_clamped(0, frame.rows)
  Place { left: (frame.columns - columns) / 2, top: (frame.rows - rows) / 2, columns, rows }
}

// Gives up a column if that's what it takes to keep every edge within one of its true place. Echo
// Chamber's barriers need that at 72 columns, which is the width in a window of 17 rows.
fn trimmed_width(columns: Int, lawn: Green) -> Int {
  across = bands.across(lawn)
  widths = [columns, columns - 1]
  widths.first_where(width => bands.fit_closely(across, width, green.width)) else columns
}

// Returns the first cell and the end of the cells that a pixel covers along one axis. That's at
// least one cell, and every cell belongs to some pixel.
fn cells_under(pixel: Int, pixels: Int, cells: Int) -> (Int, Int) {
  first = (2 * pixel * cells + pixels) / (2 * pixels)
  end = (2 * (pixel + 1) * cells + pixels) / (2 * pixels)
  if first < end { return (first, end) }
  nearest = (2 * pixel + 1) * cells / (2 * pixels)
  (nearest, nearest + 1)
}

// Returns the cells whose walls and barriers each pixel shows along one axis. If there isn't room
// for every band, those are just the cells under it.
fn cells_shown(all: [Band], pixels: Int, cells: Int) -> List<(Int, Int)> {
  starts = bands.place(all, pixels, cells)
    else return List.filled_by(pixels, pixel => cells_under(pixel, pixels, cells))

  var shown = List<(Int, Int)>()
  for at, band in all { shown.grow_to(starts[at + 1], (band.first, band.first + 1)) }
  shown
}

fn surface_of(lawn: Green, cell: Int) -> Surface {
  match lawn.terrain[cell] {
    :wall => :wall
    :barrier(_) => :barrier
    :grass(height) if not lawn.is_in_cup[cell] => {
      if (height / ring_height).floor().floor_mod(2.0) == 0.0 { :grass } else { :ring }
    }
    :grass(_) => {
      is_inner = [-1, 1, -green.width, green.width].all(step => lawn.is_in_cup[cell + step])
      if is_inner { :cup } else { :rim }
    }
  }
}

// Returns the most prominent of the walls and barriers in some cells, or else of the rest.
fn most_prominent(lawn: Green, columns: (Int, Int), rows: (Int, Int), is_solid: Bool) -> Surface {
  var shown = Surface.grass
  for row in rows.0..rows.1 {
    for column in columns.0..columns.1 {
      cell = cell_at(column, row)
      if (lawn.terrain[cell] is :wall | :barrier(_)) == is_solid {
        shown = palette.more_prominent(shown, surface_of(lawn, cell))
      }
    }
  }

  shown
}

// Returns what each pixel shows besides the wave, as a list of rows. Walls and barriers are drawn
// by their bands, over ground that stays in its true place.
fn surfaces_of(lawn: Green, place: Place, support: ColorSupport) -> List<List<Surface>> {
  tall = if palette.splits_characters(support) { 1 } else { 2 }
  columns = cells_shown(bands.across(lawn), place.columns, green.width)
  rows = cells_shown(bands.down(lawn), place.pixel_rows() / tall, green.depth)
  List.filled_by(place.pixel_rows(), y => {
    rows_under = cells_under(y, place.pixel_rows(), green.depth)
    List.filled_by(place.columns, x => {
      columns_under = cells_under(x, place.columns, green.width)
      palette.more_prominent(
        most_prominent(lawn, columns[x], rows[y / tall], is_solid: true),
        most_prominent(lawn, columns_under, rows_under, is_solid: false),
      )
    })
  })
}

// Blends the four cells around a point, so the wave is smooth in a large window.
fn density_at(ball: Wave, point: Point) -> F64 {
  (column, right_share) = between_cells(point.x, green.width)
  (row, lower_share) = between_cells(point.y, green.depth)
  upper = cell_at(column, row)
  lower = cell_at(column, row + 1)
  blend(
    blend(ball.density(upper), ball.density(upper + 1), right_share),
    blend(ball.density(lower), ball.density(lower + 1), right_share),
    lower_share,
  )
}

// Returns the cell whose center comes before a position, and how far it is to the next center.
fn between_cells(position: F64, cells: Int) -> (Int, F64) {
  before = (position - 0.5).floor().to_int_clamped(0, cells - 2)
  (before, position - 0.5 - F64(before))
}

fn blend(from: F64, to: F64, share: F64) -> F64 { from + (to - from) * share }

// The density where the ball is likely to be. Brightness is relative to this, so that a wave that
// has spread is still easy to see. Unlike the peak, it doesn't jump from moment to moment.
fn typical_density(ball: Wave) -> F64 {
  math.sum_of(ball.amplitudes, amplitude => amplitude.squared_size().powi(2))
}

// The square root brings out faint fringes beside a bright reflection.
fn glow(density: F64, typical: F64) -> Glow {
  brightness = (0.85 * (max(density, 0.0) / typical).sqrt()).tanh()
  (brightness * F64(palette.brightest)).round().to_int_clamped(0, palette.brightest)
}

// Returns the picture's pixels, as a list of rows.
fn pixels_of(play: Play, place: Place, support: ColorSupport) -> List<List<Pixel>> {
  x_scale = F64(place.columns) / F64(green.width)
  y_scale = F64(place.pixel_rows()) / F64(green.depth)
  typical = typical_density(play.ball)
  surfaces = surfaces_of(play.lawn.value, place, support)
  var pixels = List.filled_by(place.pixel_rows(), y => List.filled_by(place.columns, x => {
    center = Point { x: (F64(x) + 0.5) / x_scale, y: (F64(y) + 0.5) / y_scale }
    Pixel { surface: surfaces[y][x], glow: glow(density_at(play.ball, center), typical) }
  }))

  if play.phase is :aiming {
    for dot in aim_line(play) {
      x = (dot.x * x_scale).floor().to_int_clamped()
      y = (dot.y * y_scale).floor().to_int_clamped()
      if 0 <= x < place.columns and 0 <= y < place.pixel_rows() {
        pixels[y][x].surface = palette.more_prominent(pixels[y][x].surface, :aim)
      }
    }
  }

  pixels
}

// A line runs between two columns of cells. It's drawn on the right one, unless only the left is
// clear.
fn cell_under_line(lawn: Green, line: Int) -> Int {
  if lawn.is_clear(line - 1) and not lawn.is_clear(line) { line - 1 } else { line }
}

// The frame's column for the lab's line. Walls and barriers may be drawn a little out of place, so
// it moves with them, to stay on its true side of each.
pub fn Place.column_of(self, lawn: Green, line: Int) -> Int {
  cell = cell_under_line(lawn, line)
  true_column = (2 * cell + 1) * @columns / (2 * green.width)
  across = bands.across(lawn)
  starts = bands.place(across, @columns, green.width) else return @left + true_column
  at = across.find_where(band => cell < band.end) else panic("every cell is in a band")
  @left + true_column.clamp(starts[at], starts[at + 1] - 1)
}

// Returns where it drew. `line` is the lab's. It's dashed, so that the green shows between two
// barriers that it parts, and left out inside a wall, where it would seem to close an opening.
pub fn draw(edit frame: Frame, play: Play, support: ColorSupport, line: Int? = none) -> Place {
  lawn = play.lawn.value
  place = Place.fitting(frame, lawn)
  pixels = pixels_of(play, place, support)
  dashed_column: Int? = if line is some(at) and lawn.is_clear(cell_under_line(lawn, at)) {
    place.column_of(lawn, at)
  } else {
    none
  }

  for row in 0..place.rows {
    for x in 0..place.columns {
      (upper, lower) = (pixels[2 * row][x], pixels[2 * row + 1][x])
      is_dash = dashed_column == place.left + x and row % 2 == 0
      dash = if is_dash { palette.dashed(upper, lower, support) } else { none }
      character = dash else palette.stacked(upper, lower, support)
      frame.put(place.left + x, place.top + row, character.text, character.style)
    }
  }

  place
}

// Where the middle of the wave would be at even intervals, if nothing were in its way.
fn aim_line(play: Play) -> List<Point> {
  velocity = play.shot.velocity()
  List.filled_by(9, dot => {
    time = 4.0 * F64(dot)
    Point { x: play.hole.tee.x + velocity.x * time, y: play.hole.tee.y + velocity.y * time }
  })
}
