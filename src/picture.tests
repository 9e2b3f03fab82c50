import ./green { circle, rectangle }

type Pixels = Int where 1 <= it <= 500

fn fenced_green() -> Green {
  Green.new([:barrier(rectangle(80.0, 0.0, 82.0, 80.0), 1.0)], circle(120.0, 40.0, 10.0))
}

test "every cell is under some pixel, and no pixel is off the green" (pixels: Pixels) {
  var covered = 0
  for pixel in 0..pixels {
    (first, end) = cells_under(pixel, pixels, 160)
    expect 0 <= first <= covered and first < end <= 160
    covered = end
  }

  expect covered == 160
}

test "a thin barrier and the cup's rim show at any width" {
  viewport = Viewport { columns: each(20, 33, 80, 211), rows: 20 }
  lawn = fenced_green()
  middle_row = List.filled_by(viewport.columns, x => surface_under(lawn, viewport, x, 10))
  expect middle_row.has(:barrier) and middle_row.has(:rim)
}

test "the green fills an ordinary window, and isn't stretched far in an odd one" {
  expect Viewport.fitting(Frame.new((80, 19))) == Viewport { columns: 80, rows: 38 }
  expect Viewport.fitting(Frame.new((120, 35))) == Viewport { columns: 120, rows: 70 }
  expect Viewport.fitting(Frame.new((300, 10))) == Viewport { columns: 60, rows: 20 }
  expect Viewport.fitting(Frame.new((40, 100))) == Viewport { columns: 40, rows: 30 }
}
