// Draws the green. Each character is two pixels, one above the other, so pixels are about square.
import extra/tui { Frame, Style }
import ./green { Green, cell_at }

// The green is stretched to fill the frame, but by no more than this, so the cup stays roundish.
const max_stretch = 1.5

// What a pixel shows. If it covers several cells, the latest case here wins, so that a thin barrier
// or the cup's rim doesn't vanish in a small window.
type Surface = grass | cup | rim | barrier | wall

data Rgb { red: F64, green: F64, blue: F64 }

fn rgb(red: Int, green: Int, blue: Int) -> Rgb {
  Rgb { red: F64(red), green: F64(green), blue: F64(blue) }
}

fn Rgb.color(self) -> tui.Color { :rgb(channel(@red), channel(@green), channel(@blue)) }

fn channel(value: F64) -> u8 { u8(value.round().to_int_clamped(0, 255)) }

table surface_color(surface: Surface) -> Rgb {
  :grass   => rgb(8, 40, 28)
  :cup     => rgb(0, 0, 0)
  :rim     => rgb(255, 95, 95)
  :barrier => rgb(175, 95, 215)
  :wall    => rgb(128, 128, 128)
}

// The size of the picture, in pixels.
data Viewport { columns: Int, rows: Int }

fn Viewport.fitting(frame: Frame) -> Viewport {
  shape = F64(green.width) / F64(green.depth)
  widest = F64(frame.rows * 2) * shape * max_stretch
  tallest = F64(frame.columns) / shape * max_stretch
  Viewport {
    columns: widest.to_int_clamped(0, frame.columns),
    rows: 2 * (tallest / 2.0).to_int_clamped(0, frame.rows),
  }
}

// Returns the first cell and the end of the cells that a pixel covers along one axis. That's at
// least one cell, and every cell belongs to some pixel.
fn cells_under(pixel: Int, pixels: Int, cells: Int) -> (Int, Int) {
  first = (2 * pixel * cells + pixels) / (2 * pixels)
  end = (2 * (pixel + 1) * cells + pixels) / (2 * pixels)
  if first < end { return (first, end) }
  nearest = (2 * pixel + 1) * cells / (2 * pixels)
  (nearest, nearest + 1)
}

fn surface_of(lawn: Green, cell: Int) -> Surface {
  match lawn.terrain[cell] {
    :wall => :wall
    :barrier(_) => :barrier
    :grass(_) if not lawn.is_in_cup[cell] => :grass
    :grass(_) => {
      is_inner = [-1, 1, -green.width, green.width].all(step => lawn.is_in_cup[cell + step])
      if is_inner { :cup } else { :rim }
    }
  }
}

fn surface_under(lawn: Green, viewport: Viewport, x: Int, y: Int) -> Surface {
  (left, right) = cells_under(x, viewport.columns, green.width)
  (top, bottom) = cells_under(y, viewport.rows, green.depth)
  var shown = Surface.grass
  for row in top..bottom {
    for column in left..right {
      surface = surface_of(lawn, cell_at(column, row))
      if Int(surface) > Int(shown) { shown = surface }
    }
  }

  shown
}

pub fn draw(edit frame: Frame, lawn: Green) {
  viewport = Viewport.fitting(frame)
  left = (frame.columns - viewport.columns) / 2
  top = (frame.rows - viewport.rows / 2) / 2
  for row in 0..viewport.rows / 2 {
    for x in 0..viewport.columns {
      upper = surface_color(surface_under(lawn, viewport, x, 2 * row))
      lower = surface_color(surface_under(lawn, viewport, x, 2 * row + 1))
      frame.put(left + x, top + row, "▀", Style { color: upper.color(), background: lower.color() })
    }
  }
}
