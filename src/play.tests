import ./course
import ./helpers { hit_next, miss_next }

// Returns a putt on the open green that's just reaching the cup.
fn near_the_cup() -> Play {
  var play = Play.new(course.open_green)
  play.roll()
  for _ in 0..140 { play.tick() }
  play
}

test "the last winning ticket sinks the ball, which finishes the hole" {
  var play = near_the_cup()
  chance = play.chance()
  expect 1000 < chance < 9000

  Random.below.answer_next(chance - 1)
  play.measure()
  expect play.phase is :sunk and play.strokes == 1 and play.chance() == 10_000

  sunk = copy play
  play.roll()
  play.tick()
  play.step()
  play.step_back()
  play.measure()
  play.return_to_tee()
  expect play == sunk
}

test "the first losing ticket empties the cup, and the rest rolls on into it" {
  var play = near_the_cup()
  Random.below.answer_next(play.chance())
  play.measure()
  expect play.phase is :rolling and play.strokes == 1
  expect play.chance() == 0 and play.ball.total().is_near(1.0, 1e-13)

  for _ in 0..20 { play.tick() }
  expect play.chance() > 500
}

test "measuring twice in one instant can't hit, but costs a stroke" {
  var play = near_the_cup()
  play.pause()
  miss_next()
  play.measure()
  hit_next()
  play.measure()
  expect play.phase is :paused and play.strokes == 2
}

test "a step is the same moment that a tick would have been" {
  var ticked = near_the_cup(), stepped = copy ticked
  ticked.tick()
  stepped.step()
  stepped.tick()
  expect stepped.phase is :paused and stepped.ball == ticked.ball
}

test "a tick can be undone once, with its moment and its peak" {
  var play = Play.new(course.open_green)
  play.roll()
  for _ in 0..110 { play.tick() }  // The odds are still rising.
  before = copy play
  play.tick()
  expect play.history.peak_to_furthest.chance > before.history.peak_to_furthest.chance
  for _ in 0..2 {
    play.undo_tick()
    expect play.ball == before.ball and play.history == before.history
  }
}

test "a miss can't be undone" {
  var play = near_the_cup()
  miss_next()
  play.measure()
  play.undo_tick()
  expect play.chance() == 0 and play.strokes == 1
}

test "each step back is the wave of that moment, and as many steps forward restore everything" {
  var play = near_the_cup(), waves = List<Wave>()
  if each(false, true) {
    miss_next()
    play.measure()
  }

  steps = each(1, 100)
  for _ in 0..steps {
    waves.push(play.ball)
    play.step()
  }

  latest = copy play
  for earlier in reverse waves {
    play.step_back()
    expect play.phase is :paused and play.ball == earlier
    expect play.history.peak_to_furthest.chance == latest.history.peak_to_furthest.chance
      and play.strokes == latest.strokes
  }

  // The trail has the same waves, but its snapshots now know of the furthest moment.
  for _ in 0..steps { play.step() }
  expect play == Play { ..latest, trail: Trail { ..latest.trail, snapshots: play.trail.snapshots } }
  expect play.trail.snapshots.map(it => it.ball) == latest.trail.snapshots.map(it => it.ball)
}

test "the round trip that's proved does return, from as far back as a putt can go" {
  var play = near_the_cup()
  back_and_forward(edit play, 100)
  expect play.ball == near_the_cup().ball and play.history == near_the_cup().history
}

test "stepping back stops at the latest miss, with the cup empty" {
  var play = near_the_cup()
  miss_next()
  play.measure()
  missed = copy play
  for _ in 0..5 { play.tick() }
  for _ in 0..10 { play.step_back() }
  expect play.ball == missed.ball and play.history.readings == missed.history.readings
  expect play.phase is :paused and play.chance() == 0 and play.strokes == 1
}

test "a tick that's undone doesn't count as reached, so all 100 moments are still there" {
  var play = near_the_cup()
  play.tick()
  play.undo_tick()
  for _ in 0..101 { play.step_back() }
  expect play.history.moment == 40
}

test "after a miss at an earlier moment, the wave goes on from the miss" {
  var returned = near_the_cup(), direct = Play.new(course.open_green)
  for _ in 0..20 { returned.step_back() }
  direct.roll()
  for _ in 0..120 { direct.step() }
  miss_next(times: 2)
  returned.measure()
  direct.measure()
  for _ in 0..30 {
    returned.step()
    direct.step()
    expect returned.ball == direct.ball and returned.history == direct.history
  }
}

type Moments = Int where 0 <= it <= 110

// A putt goes on and then back by so many moments, and may then miss.
data Detour { on: Moments, back: Moments, misses: Bool }

type Detours = List<Detour> where it.size <= 4

test "the peak is the first best reading of the moments that no miss has done away with" (
  detours: Detours,
) {
  var play = Play.new(course.open_green, shot: Shot { strength: 9 })
  var read_at: List<Int> = [0]  // What the meter read when each moment came.
  play.roll()
  for detour in [Detour { on: 80, back: 0, misses: false }] + detours {
    for _ in 0..detour.on {
      play.step()
      if play.history.moment == read_at.size { read_at.push(play.chance()) }
    }

    // A tick that's taken back was never read.
    play.roll()
    play.tick()
    play.undo_tick()

    for _ in 0..detour.back { play.step_back() }
    if detour.misses {
      miss_next()
      play.measure()
      read_at.truncate(play.history.moment + 1)
    }

    expect play.history.peak_to_furthest.chance == read_at.max()
    expect play.history.peak_to_furthest.moment
      == read_at.find(play.history.peak_to_furthest.chance)
  }
}

test "a miss is recorded at its moment, and going back to the tee starts the count again" {
  var play = near_the_cup()
  chance = play.chance()
  miss_next()
  play.measure()
  play.step()
  expect play.history.moment == 141
  expect play.history.readings[140..]
    == [history.Reading { chance, misses: 1 }, history.Reading { chance: play.chance() }]

  play.return_to_tee()
  expect play.history == History.new()
}

test "settings change only at the tee, and going back there keeps them and the strokes" {
  var play = Play.new(course.open_green)
  play.adjust(:wider)
  at_tee = copy play.ball
  play.roll()
  play.tick()
  play.adjust(:wider)
  play.measure()
  play.return_to_tee()
  expect play.phase is :aiming and play.shot.spread == 7 and play.ball == at_tee
  expect play.strokes == 1 and play.measured is none
}

type Action =
  | adjust(Adjustment)
  | roll
  | pause
  | wait
  | undo_tick
  | step
  | step_back
  | measure
  | miss
  | switch_slit
  | return_to_tee

type Actions = List<Action> where it.size <= 12
type HoleIndex = Int where 0 <= it < course.holes.size

// Takes each action, and then adds up the wave and the cup in a plain way.
fn Play.act_and_check(edit self, actions: [Action]) {
  for action in actions {
    match action {
      :adjust(adjustment) => @adjust(adjustment)
      :roll => @roll()
      :pause => @pause()
      :wait => for _ in 0..5 { @tick() }
      :undo_tick => @undo_tick()
      :step => @step()
      :step_back => @step_back()
      :measure => @measure()
      :miss => if @is_under_way() {
        miss_next()
        @measure()
      }
      :switch_slit => @switch_slit()
      :return_to_tee => @return_to_tee()
    }

    cup = @hole.cup
    var total = 0.0, in_cup = 0.0
    for cell, amplitude in @ball.amplitudes {
      density = amplitude.re.powi(2) + amplitude.im.powi(2)
      total += density
      (x, y) = (F64(cell % 160) + 0.5, F64(cell / 160) + 0.5)
      if (x - cup.center.x).hypot(y - cup.center.y) < cup.radius { in_cup += density }
    }

    expect total.is_near(1.0, 1e-12)
    expect (F64(@chance()) / 10_000.0).is_near(in_cup, 0.0000501)
  }
}

test "whatever the student does, the wave is whole and the meter is right" (actions: Actions) {
  var play = near_the_cup()
  play.act_and_check(actions)
}

test "that holds on any hole, with the tee moved to the rim" (index: HoleIndex, actions: Actions) {
  // From there the cup holds some of the wave at once, and again after each return to the tee.
  hole = course.holes[index]
  tee = green.Point { ..hole.cup.center, x: hole.cup.center.x - hole.cup.radius }
  var play = Play.new(Hole { ..hole, tee })
  expect 1000 < play.chance() < 9000
  play.act_and_check([Action.roll] + actions)
}

test "it holds on every hole from the real tee, through misses and with each slit closed" {
  hole = course.holes[each(0..course.holes.size)]
  var play = Play.new(hole, shot: Shot { aim: 20, strength: 7 })
  for _ in 0..each(0..=hole.slits.size) { play.switch_slit() }
  play.roll()
  for _ in 0..30 { play.act_and_check([:wait, :wait, :miss]) }
  expect play.strokes == 30 and play.history.peak_to_furthest.chance > 10
}

// Putts at the two slits after switching them this often, and returns the probability in each row
// of a strip that's 40 cells behind them.
fn pattern_behind_slits(switches: Int) -> List<F64> {
  var play = Play.new(course.two_slits)
  for _ in 0..switches { play.switch_slit() }
  play.roll()
  for _ in 0..120 { play.tick() }
  List.filled_by(80, row => {
    var sum = 0.0
    for column in 100..108 { sum += play.ball.density(green.cell_at(column, row)) }
    sum
  })
}

test "two slits make fringes, and closing either takes them away" {
  both = pattern_behind_slits(0)
  lower_only = pattern_behind_slits(1)
  upper_only = pattern_behind_slits(2)
  expect pattern_behind_slits(3) == both

  // In the middle the amplitudes add, which gives four times one slit's probability and not twice.
  expect (both[40] / lower_only[40]).is_near(4.0, 0.4)

  // The wavelength is 9.8 and the slits are 17 apart, so the paths to this row differ by half a
  // wave. With one slit, more of the ball gets there than with two.
  dark = 52
  expect both[dark] < 0.15 * both[40] and both[dark] < 0.5 * both[dark + 10]
  expect lower_only[dark] > 3.0 * both[dark]
  expect upper_only[79 - dark] > 3.0 * both[79 - dark]
}

test "switching a slit starts the putt again, but only on a hole that has slits" {
  var play = Play.new(course.two_slits)
  play.adjust(:harder)
  play.roll()
  play.switch_slit()
  expect play.phase is :aiming and play.closed_slit == 0 and play.shot.strength == 6

  var no_slits = near_the_cup()
  no_slits.switch_slit()
  expect no_slits == near_the_cup()
}
