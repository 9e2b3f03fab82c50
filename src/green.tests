const cup = circle(120.0, 40.0, 10.0)

test "an empty green is level, with a rail all around" {
  terrain = Green.new([], cup).terrain
  expect terrain.count(ground => ground == :grass(0.0)) == 156 * 76
  for (column, row) in [(1, 40), (158, 40), (80, 1), (80, 78)] {
    expect terrain[cell_at(column, row)] is :wall
  }
}

test "features cover the cells inside them, and the first one wins" {
  features: List<Feature> = [
    :wall(rectangle(10.0, 10.0, 12.0, 20.0)),
    :barrier(rectangle(10.0, 10.0, 14.0, 20.0), 1.5),
  ]
  terrain = Green.new(features, cup).terrain
  expect List.filled_by(6, i => terrain[cell_at(9 + i, 15)])
    == [:grass(0.0), :wall, :wall, :barrier(1.5), :barrier(1.5), :grass(0.0)]
}

test "the cup has the area of its circle" {
  is_in_cup = Green.new([], cup).is_in_cup
  expect is_in_cup.count(is_inside => is_inside) == 316
  expect is_in_cup[cell_at(129, 40)] and not is_in_cup[cell_at(130, 40)]
}

test "a dip is a parabola that meets the level ground at its edge" {
  terrain = Green.new([:dip(circle(50.5, 40.5, 20.0), 2.0)], cup).terrain
  expect [50, 60, 70].map(column => terrain[cell_at(column, 40)])
    == [:grass(-2.0), :grass(-1.5), :grass(0.0)]
}
