// The putting green: a grid of cells, each a wall or ground at some height. Lengths are in cells,
// with x to the right and y down, and a height is a potential energy.
//
// The grid doesn't depend on the terminal, so a putt has the same odds in any window.

pub const width = 160
pub const depth = 80
pub const cell_count = width * depth

// The thickness of the wall around every green.
pub const rail = 2

pub type Grid<T> = List<T> where it.size == cell_count

pub fn cell_at(column: Int, row: Int) -> Int { row * width + column }

pub data Point { x: F64, y: F64 }

pub fn center_of(cell: Int) -> Point {
  Point { x: F64(cell % width) + 0.5, y: F64(cell / width) + 0.5 }
}

pub fn Point.distance_to(self, other: Point) -> F64 { (@x - other.x).hypot(@y - other.y) }

pub data Circle { center: Point, radius: F64 }

pub fn circle(x: F64, y: F64, radius: F64) -> Circle { Circle { center: Point { x, y }, radius } }

pub fn Circle.has(self, point: Point) -> Bool { @center.distance_to(point) < @radius }

pub data Rectangle { left: F64, top: F64, right: F64, bottom: F64 }

pub fn rectangle(left: F64, top: F64, right: F64, bottom: F64) -> Rectangle {
  Rectangle { left, top, right, bottom }
}

pub fn Rectangle.has(self, point: Point) -> Bool {
  @left <= point.x < @right and @top <= point.y < @bottom
}

// What a hole's designer can put on a green. A dip is a parabola, `drop` deep in the middle.
pub type Feature = wall(Rectangle) | barrier(Rectangle, height: F64) | dip(Circle, drop: F64)

pub type Terrain = wall | barrier(height: F64) | grass(height: F64)

pub type Green { pub readonly terrain: Grid<Terrain>, pub readonly is_in_cup: Grid<Bool> }

// Where features overlap, the first one counts.
pub fn Green.new(features: [Feature], cup: Circle) -> Green {
  Green {
    terrain: List.filled_by(cell_count, cell => terrain_at(center_of(cell), features)),
    is_in_cup: List.filled_by(cell_count, cell => cup.has(center_of(cell))),
  }
}

// Whether a column has no wall or barrier between the rails.
pub fn Green.is_clear(self, column: Int) -> Bool {
  for row in rail..depth - rail {
    if @terrain[cell_at(column, row)] is not :grass(_) { return false }
  }

  true
}

fn terrain_at(point: Point, features: [Feature]) -> Terrain {
  inside_rail = rectangle(F64(rail), F64(rail), F64(width - rail), F64(depth - rail))
  if not inside_rail.has(point) { return :wall }

  for feature in features {
    match feature {
      :wall(area) => if area.has(point) { return :wall }
      :barrier(area, height) => if area.has(point) { return :barrier(height) }
      :dip(area, drop) => if area.has(point) {
        return :grass(drop * ((area.center.distance_to(point) / area.radius).powi(2) - 1.0))
      }
    }
  }

  :grass(0.0)
}
