import ./course
import ./green { circle, rectangle }
import ./helpers { color_of, halves, lightness, miss_next }
import ./shot { Shot }

type Pixels = Int where 1 <= it <= 500

fn fenced_green() -> Green {
  Green.new([:barrier(rectangle(80.0, 0.0, 82.0, 80.0), 1.0)], circle(120.0, 40.0, 10.0))
}

test "every cell is under some pixel, and no pixel is off the green" (pixels: Pixels) {
  var covered = 0
  for pixel in 0..pixels {
    (first, end) = cells_under(pixel, pixels, 160)
    expect 0 <= first <= covered and first < end <= 160
    covered = end
  }

  expect covered == 160
}

test "a thin barrier and the cup's rim show at any width" {
  place = Place { columns: each(20, 33, 80, 211), rows: 10 }
  lawn = fenced_green()
  middle_row = surfaces_of(lawn, place, :true_color)[10]
  expect middle_row.has(:barrier) and middle_row.has(:rim)
}

test "the green fills an ordinary window, and isn't stretched far in an odd one" {
  (size, expected) = each(
    ((80, 19), Place { columns: 80, rows: 19 }),
    ((120, 35), Place { columns: 120, rows: 35 }),
    ((300, 10), Place { left: 120, columns: 60, rows: 10 }),
    ((40, 100), Place { top: 42, columns: 40, rows: 15 }),
  )

  expect Place.fitting(Frame.new(size), course.open_green.green()) == expected
}

test "from 80 by 16 up, only Echo Chamber gives up a column, and only at one width" {
  hole = course.holes[each(0..course.holes.size)]
  lawn = hole.green()
  for columns in [66, 72, 78] + List.filled_by(120, more => 80 + more) {
    expected = if hole.name == "Echo Chamber" and columns == 72 { 71 } else { columns }
    expect trimmed_width(columns, lawn) == expected
  }
}

test "the wave is brightest at the tee, and dark far from it" {
  play = Play.new(course.open_green)
  glows = pixels_of(play, Place { columns: 80, rows: 20 }, :true_color)[20].map(pixel => pixel.glow)
  expect glows.max() == glows[16] and glows[16] > 36
  expect glows[16] > glows[20] > glows[24] > glows[30] == 0
}

test "the aim line shows the direction, until the putt" {
  place = Place { columns: 80, rows: 20 }
  var play = Play.new(course.open_green)
  expect pixels_of(play, place, :true_color)[20][17..].count(pixel => pixel.surface is :aim) == 8
  for _ in 0..45 { play.adjust(:turn_left) }
  upward = pixels_of(play, place, :true_color)[..20].map(row => row[16].surface)
  expect upward.count(surface => surface is :aim) == 7 and upward[0] is :wall  // One is behind it.

  play.roll()
  expect pixels_of(play, place, :true_color).all(row => row.all(pixel => pixel.surface is not :aim))
}

test "the aim line ends where the middle of the wave goes" {
  hole = course.Hole { ..course.open_green, tee: Point { x: 80.0, y: 40.0 } }
  var play = Play.new(hole, shot: Shot { aim: each(-150, -20, 30, 170), strength: 4 })
  end = aim_line(play)[8]
  play.roll()
  for _ in 0..64 { play.tick() }
  var mean = Point { x: 0.0, y: 0.0 }
  for cell in 0..green.cell_count {
    mean.x += play.ball.density(cell) * green.center_of(cell).x
    mean.y += play.ball.density(cell) * green.center_of(cell).y
  }

  expect mean.distance_to(end) < 1.0
}

test "any window can be drawn, with the aim running off the green" {
  var play = Play.new(course.open_green)
  for _ in 0..each(45, 90, 135) { play.adjust(:turn_left) }
  for _ in 0..4 { play.adjust(:harder) }
  var frame = Frame.new(each((0, 0), (1, 1), (7, 50), (80, 19), (301, 77)))
  place = draw(edit frame, play, :true_color)
  expect place == Place.fitting(frame, play.lawn.value)
  expect frame.text().count("▀") == place.columns * place.rows
}

test "a dip is drawn as rings, and level ground is plain" {
  lawn = Green.new([:dip(circle(50.5, 40.5, 20.0), 0.35)], circle(120.0, 40.0, 10.0))
  var surfaces = List.filled_by(40, x => surface_of(lawn, cell_at(50 + x, 40)))
  surfaces.dedup()
  expect surfaces == [:grass, :ring, :grass, :ring, :grass]
}

test "with few colors or none, characters show the wave and the course" {
  var frame = Frame.new((80, 19))
  _ = draw(edit frame, Play.new(course.tunnel), each(ColorSupport.ansi16, :no_color))
  expect frame.text().lines()[8]
    == "█      .:-=+**####**+=-:.         ▒       O            O                       █"
}

// None of these looks the same upside down or in a mirror.
type Scene = off_the_rail | upper_slit_closed | lower_slit_closed | after_a_miss | in_the_bowl

fn Scene.play(self) -> Play {
  var play = match self {
    :off_the_rail => Play.new(course.bank_shot, shot: Shot { aim: 42, strength: 9, spread: 8 })
    :upper_slit_closed => Play.new(course.two_slits, closed_slit: 0)
    :lower_slit_closed => Play.new(course.two_slits, closed_slit: 1)
    :after_a_miss => Play.new(course.tunnel, shot: Shot { aim: 10, strength: 9 })
    :in_the_bowl => Play.new(course.bowl, shot: Shot { aim: 90, strength: 2 })
  }

  play.roll()
  for _ in 0..70 { play.tick() }
  if self is :after_a_miss {
    miss_next()
    play.measure()
  }

  play
}

// Draws the picture, and returns the colors that a terminal would show, as rows of pixels.
fn colors_on_screen(play: Play, size: (Int, Int)) -> List<List<tui.Color>> {
  var frame = Frame.new(size)
  _ = draw(edit frame, play, :true_color)
  rows = halves(frame)
  expect rows.all(row => row.all(half => half.character == '▀'))
  rows.map(row => row.map(half => half.color))
}

test "with a pixel for each cell, the walls are where they are, and likelier is brighter" {
  play = each(Scene.all).play()
  shown = colors_on_screen(play, (160, 40))
  var grass = List<(F64, Int)>()
  for cell, terrain in play.lawn.terrain {
    color = shown[cell / 160][cell % 160]
    expect (color == :rgb(138, 128, 118)) == (terrain is :wall)
    if surface_of(play.lawn.value, cell) is :grass {
      grass.push((play.ball.density(cell), lightness(color)))
    }
  }

  grass.sort_by(((density, _)) => density)
  lightnesses = grass.map(((_, it)) => it)
  expect lightnesses.is_sorted() and lightnesses[0] < 300 and lightnesses[grass.size - 1] > 2000
}

// A plain version of one pixel, which is `width` by `height` cells.
fn plain_pixel(play: Play, middle: Point, width: F64, height: F64, typical: F64) -> Pixel {
  var surface = Surface.grass, density = 0.0
  (middle_column, middle_row) = (middle.x.to_int_clamped(), middle.y.to_int_clamped())
  for row in max(middle_row - 2, 0)..min(middle_row + 3, 80) {
    for column in max(middle_column - 2, 0)..min(middle_column + 3, 160) {
      cell = row * 160 + column
      across = (F64(column) + 0.5 - middle.x).abs()
      down = (F64(row) + 0.5 - middle.y).abs()
      density += play.ball.density(cell) * max(1.0 - across, 0.0) * max(1.0 - down, 0.0)
      is_in_column = column == middle_column or across < width / 2.0
      is_in_row = row == middle_row or down < height / 2.0
      if is_in_column and is_in_row and play.lawn.terrain[cell] is not :barrier(_) {
        surface = palette.more_prominent(surface, surface_of(play.lawn.value, cell))
      }
    }
  }

  // A barrier's thickness is a whole number of pixels, wherever it stands.
  for feature in play.hole.features {
    :barrier(area, _) = feature else continue
    thickness = ((area.right - area.left) / width).round() * width
    if (middle.x - (area.left + area.right) / 2.0).abs() < thickness / 2.0 {
      surface = palette.more_prominent(surface, :barrier)
    }
  }

  Pixel { surface, glow: glow(density, typical) }
}

test "in a small window or a large one, each pixel shows the cells that are under it" {
  play = each(Scene.all).play()
  (columns, rows) = each((80, 19), (211, 47))
  (width, height) = (160.0 / F64(columns), 40.0 / F64(rows))
  typical = typical_density(play.ball)
  for y, colors in colors_on_screen(play, (columns, rows)) {
    expect colors.size == columns
    for x, color in colors {
      middle = Point { x: (F64(x) + 0.5) * width, y: (F64(y) + 0.5) * height }
      expect color == color_of(plain_pixel(play, middle, width, height, typical))
    }
  }
}

test "Bank Shot in characters: the wave meets the top rail, clear of the wall" {
  var frame = Frame.new((64, 14))
  _ = draw(edit frame, Scene.off_the_rail.play(), :no_color)
  expect frame.text() == """
    ████████████████████████████████████████████████████████████████
    █                     ..:-==++***++=--:..                      █
    █                     ...:--=======--:...                      █
    █                       ...::-----:::..                        █
    █                         ...........       OOOOO              █
    █                                         OO    OOO            █
    █                            ██          O        OO           █
    █                            ██          O        OO           █
    █                            ██           OO    OOO            █
    █                            ██             OOOOO              █
    █                            ██                                █
    █                            ██                                █
    █                            ██                                █
    ████████████████████████████████████████████████████████████████
    """
}

test "in an odd window the green is in the middle" {
  (size, margins) = each(((100, 10), (20, 0)), ((40, 25), (0, 5)))
  var frame = Frame.new(size)
  _ = draw(edit frame, Play.new(course.open_green), :true_color)
  lines = frame.text().lines()
  expect lines.find_where(line => not line.is_blank()) == margins.1
  expect lines[margins.1].find_bytes("▀") == margins.0
}
