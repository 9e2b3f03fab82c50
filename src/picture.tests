import ./course
import ./green { circle, rectangle }

type Pixels = Int where 1 <= it <= 500

fn fenced_green() -> Green {
  Green.new([:barrier(rectangle(80.0, 0.0, 82.0, 80.0), 1.0)], circle(120.0, 40.0, 10.0))
}

test "every cell is under some pixel, and no pixel is off the green" (pixels: Pixels) {
  var covered = 0
  for pixel in 0..pixels {
    (first, end) = cells_under(pixel, pixels, 160)
    expect 0 <= first <= covered and first < end <= 160
    covered = end
  }

  expect covered == 160
}

test "a thin barrier and the cup's rim show at any width" {
  viewport = Viewport { columns: each(20, 33, 80, 211), rows: 20 }
  lawn = fenced_green()
  middle_row = List.filled_by(viewport.columns, x => surface_under(lawn, viewport, x, 10))
  expect middle_row.has(:barrier) and middle_row.has(:rim)
}

test "the green fills an ordinary window, and isn't stretched far in an odd one" {
  expect Viewport.fitting(Frame.new((80, 19))) == Viewport { columns: 80, rows: 38 }
  expect Viewport.fitting(Frame.new((120, 35))) == Viewport { columns: 120, rows: 70 }
  expect Viewport.fitting(Frame.new((300, 10))) == Viewport { columns: 60, rows: 20 }
  expect Viewport.fitting(Frame.new((40, 100))) == Viewport { columns: 40, rows: 30 }
}

test "the wave is brightest at the tee, and dark far from it" {
  play = Play.new(course.open_green)
  glows = pixels_of(play, Viewport { columns: 80, rows: 40 })[20].map(pixel => pixel.glow)
  expect glows.max() == glows[16] and glows[16] > 36
  expect glows[16] > glows[20] > glows[24] > glows[30] == 0
}

test "the aim line shows the direction, until the putt" {
  viewport = Viewport { columns: 80, rows: 40 }
  var play = Play.new(course.open_green)
  expect pixels_of(play, viewport)[20][17..].count(pixel => pixel.surface is :aim) == 8
  for _ in 0..45 { play.adjust(:turn_left) }
  expect pixels_of(play, viewport)[..20].count(row => row[16].surface is :aim) == 8

  play.roll()
  expect pixels_of(play, viewport).all(row => row.all(pixel => pixel.surface is not :aim))
}

test "any window can be drawn, with the aim running off the green" {
  var play = Play.new(course.open_green)
  for _ in 0..each(45, 90, 135) { play.adjust(:turn_left) }
  for _ in 0..4 { play.adjust(:harder) }
  var frame = Frame.new(each((0, 0), (1, 1), (7, 50), (80, 19), (301, 77)))
  draw(edit frame, play, :true_color)
  viewport = Viewport.fitting(frame)
  expect frame.text().count("▀") == viewport.columns * viewport.rows / 2
}

test "a dip is drawn as rings, and level ground is plain" {
  lawn = Green.new([:dip(circle(50.5, 40.5, 20.0), 0.35)], circle(120.0, 40.0, 10.0))
  var bands = List.filled_by(40, x => surface_of(lawn, cell_at(50 + x, 40)))
  bands.dedup()
  expect bands == [:grass, :contour, :grass, :contour, :grass]
}

test "with few colors or none, characters show the wave and the course" {
  var frame = Frame.new((80, 19))
  draw(edit frame, Play.new(course.tunnel), each(ColorSupport.ansi16, :no_color))
  expect frame.text().lines()[8]
    == "█      .:-=+**####**+=-:.         ▒       O            O                       █"
}
