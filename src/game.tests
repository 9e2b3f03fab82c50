import ./helpers { hit_next }

// Measuring as soon as the ball is putted always misses, since the cup is still empty.
fn Game.miss(edit self, times: Int) {
  @play.roll()
  for _ in 0..times { @play.measure() }
}

fn Game.sink(edit self) {
  @play.roll()
  while @play.chance() == 0 { @play.tick() }
  hit_next()
  @play.measure()
}

test "leaving a hole and coming back doesn't erase its strokes" {
  var game = Game.new()
  game.miss(2)
  game.go_to(3)
  expect game.play.strokes == 0
  game.go_to(0)
  game.sink()
  expect game.score(0) == Score { spent: 0, best: 3 }
}

test "a finished hole can be played again from nothing, and the best score counts" {
  var game = Game.new()
  for (misses, best) in [(2, 3), (4, 3), (0, 1)] {
    game.miss(misses)
    game.sink()
    game.go_to(0)
    expect game.play.strokes == 0 and game.score(0).best == best
  }
}

test "going on comes back to a hole that was skipped, and then the round is over" {
  var game = Game.new(), visited = List<Int>()
  game.go_to(1)
  loop {
    visited.push(game.index)
    game.sink()
    game.go_to(game.next_unfinished() else break)
  }

  expect visited == List.filled_by(course.holes.size - 1, index => index + 1) + [0]
}
