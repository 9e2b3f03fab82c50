// Fits a green's walls and barriers to the screen, one axis at a time.
//
// Along an axis, the green is cut into bands wherever a wall or a barrier begins or ends. Each band
// gets a pixel or more to itself, so however thin it is, it can't vanish or merge with the next.
import ./green { Green, cell_at }

// The cells from `first` up to `end`, along one axis. `is_barrier` says that they're the thickness
// of a barrier that runs from rail to rail.
pub data Band { first: Int, end: Int, is_barrier: Bool }

pub fn across(lawn: Green) -> List<Band> {
  cut(green.width, green.depth, (column, row) => lawn.terrain[cell_at(column, row)])
}

pub fn down(lawn: Green) -> List<Band> {
  cut(green.depth, green.width, (row, column) => lawn.terrain[cell_at(column, row)])
}

// Groups an axis's lines of cells, each `length` long, into bands of lines that are alike.
fn cut(lines: Int, length: Int, terrain_at: fn(Int, Int) -> green.Terrain) -> List<Band> {
  var found = List<Band>()
  for line in 0..lines {
    var is_new = line == 0, has_barrier = false, has_grass = false
    for at in 0..length {
      terrain = terrain_at(line, at)
      is_new = is_new or not are_alike(terrain_at(line - 1, at), terrain)
      has_barrier = has_barrier or terrain is :barrier(_)
      has_grass = has_grass or terrain is :grass(_)
    }

    is_barrier = has_barrier and not has_grass
    if is_new { found.push(Band { first: line, end: line, is_barrier }) }
    found[found.size - 1].end += 1
  }

  found
}

fn are_alike(a: green.Terrain, b: green.Terrain) -> Bool {
  (a is :wall) == (b is :wall) and (a is :barrier(_)) == (b is :barrier(_))
}

// Returns the pixel at which each band starts, and then `pixels`, or none if they can't all fit.
pub fn place(bands: [Band], pixels: Int, cells: Int) -> List<Int>? {
  require cells > 0, not bands.is_empty()

  // They fill the axis in order, and each has at least one pixel.
  claim if result is some(placed) {
    placed.size == bands.size + 1
      and placed[0] == 0
      and placed[bands.size] == pixels
      and every at in 0..bands.size { placed[at] < placed[at + 1] }
  }

  var packed: List<Int> = [0]
  for at, band in bands {
    invariant every done in 0..at { packed[done] < packed[done + 1] }

    packed.push(packed[at] + band.least_size(pixels, cells))
  }

  spare = pixels - packed[bands.size]
  if spare < 0 { return none }

  // A start is measured by how many of the spare pixels come before it, so the bands are all there
  // as long as that never goes down. These are in fractions of a pixel, to keep them exact.
  pixel = 2 * cells
  wanted = List.filled_by(bands.size, at => {
    // No spare pixel goes inside a barrier, so equal ones are drawn equal.
    leader = if at > 0 and bands[at - 1].is_barrier { at - 1 } else { at }
    bands[leader].best_start(pixels, cells) - packed[leader] * pixel
  })

  var starts: List<Int> = [0], used = 0
  for at in 1..bands.size {
    invariant 0 <= used <= spare and starts[at - 1] == packed[at - 1] + used
    invariant every done in 0..at - 1 { starts[done] < starts[done + 1] }

    // Where bands crowd each other, they give way equally to both sides.
    pushed_on = wanted[1..=at].max() else panic("it has this band")
    pushed_back = wanted[at..].min() else panic("it has this band")
    used = (pushed_on + pushed_back + pixel).floor_div(2 * pixel).clamp(used, spare)
    starts.push(packed[at] + used)
  }

  starts + [pixels]
}

// Whether they can be placed with every edge within one pixel of its true place.
pub fn fit_closely(bands: [Band], pixels: Int, cells: Int) -> Bool {
  starts = place(bands, pixels, cells) else return false
  for at, band in bands {
    if (starts[at] * cells - band.first * pixels).abs() > cells { return false }
  }

  true
}

// A barrier takes its thickness to the nearest pixel. Any other band can shrink to one.
fn Band.least_size(self, pixels: Int, cells: Int) -> Int {
  if not @is_barrier { return 1 }
  max((2 * (@end - @first) * pixels + cells) / (2 * cells), 1)
}

// Where the band would start if it had room. A pixel is `2 * cells` of these units.
fn Band.best_start(self, pixels: Int, cells: Int) -> Int {
  // A barrier's middle stays where it is, so evenly spaced ones stay evenly spaced.
  if @is_barrier {
    return (@first + @end) * pixels - @least_size(pixels, cells) * cells
  }

  // A tie goes away from the middle, so that a symmetric green is drawn symmetric.
  2 * @first * pixels + (2 * @first - cells).sign()
}
