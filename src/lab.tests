import ./course
import ./shot { Shot }

// Returns a putt that has gone through the lower slit, and partly back off the wall.
fn through_one_slit() -> Play {
  var play = Play.new(course.two_slits, shot: Shot { strength: 9, spread: 8 }, closed_slit: 0)
  play.roll()
  for _ in 0..88 { play.tick() }
  play
}

test "wherever the line is, Beyond is a plain sum over the cells to its right" {
  play = through_one_slit()
  for line in 2..=158 {
    var sum = 0.0
    for cell in 0..green.cell_count {
      if green.center_of(cell).x > F64(line) { sum += play.ball.density(cell) }
    }

    expect (F64(Lab { line }.beyond(play)) / 10_000.0).is_near(sum, 0.0000501)
  }
}

test "the kept putt follows to any moment, forward or back, as if it had been played there" {
  var lab = Lab.new(course.two_slits)
  lab.keep(through_one_slit())
  for moment in [88, 87, 86, 86, 90, 88, 87, 0, 1, 0] {
    lab.follow(moment)
    var played = Play.new(course.two_slits, shot: Shot { strength: 9, spread: 8 }, closed_slit: 0)
    played.roll()
    for _ in 0..moment { played.step() }
    kept = lab.kept else panic("it was kept")
    expect kept.ball == played.ball and kept.history.moment == moment
    expect kept.history.readings == played.history.readings
    if kept.history.furthest == moment { expect kept.history == played.history }
  }
}

test "any number of strips are equally deep, and add up to Beyond" {
  (play, lab) = (through_one_slit(), Lab { line: each(2, 64, 100) })
  rows = play.ball.rows_from(lab.line)
  for strips in 1..=100 {
    // The plain way: cut each row into slivers, and deal 80 of them to each strip.
    slivers = rows.flat_map(probability => List.filled(strips, probability / F64(strips)))
    profile = lab.profile(play, strips)
    expect profile.size == strips
    for at, probability in profile {
      expect probability.is_near(math.sum_of(slivers[80 * at..80 * at + 80], it => it), 1e-12)
    }

    expect odds.nearest(math.sum_of(profile, it => it)) == lab.beyond(play)
  }
}
