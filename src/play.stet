// One hole as it's played. This module knows nothing about the screen.
import ./course { Hole }
import ./green { Green }
import ./history { History, Limit }
import ./odds { Odds }
import ./shot { Adjustment, Shot }
import ./wave { Medium, Wave }

pub type Phase = aiming | rolling | paused | sunk

pub data Measurement { chance: Odds, is_hit: Bool }

// The putt as it was when a tick came.
data Snapshot { ball: Wave, history: History, stopped_by: Limit? }

// The way back from this moment. A new putt and a measurement each start an empty one.
pub type Trail {
  // The latest moments before this one, oldest first.
  snapshots: List<Frozen<Snapshot>> = [],
  // Whether nothing has happened since the latest tick.
  can_undo_tick: Bool = false,
  // Why a step back was refused, until the wave next changes.
  pub readonly stopped_by: Limit? = none,
}

pub type Play {
  pub readonly hole: Hole,
  // These two are large and seldom change, and the view copies a Play at every event.
  pub readonly lawn: Frozen<Green>,
  medium: Frozen<Medium>,
  pub readonly closed_slit: Int? = none,
  pub readonly shot: Shot,
  // The wave that these settings put on the tee, which the claims below count moments from.
  start: Frozen<Wave>,
  // While the student aims, this is the wave that a putt would start.
  pub readonly ball: Wave,
  pub readonly phase: Phase = :aiming,
  pub readonly strokes: Int = 0,
  pub readonly history: History,
  // The latest measurement of this putt.
  pub readonly measured: Measurement? = none,
  pub readonly trail: Trail = Trail {},
}
  // The green that's drawn and the one that the wave rolls on are both this hole's, with the slit
  // that's closed now.
  claim identical(@lawn.value, @hole.green(@closed_slit))
  claim identical(@medium.value, Medium.new(@lawn.value))

  // The ball is never inside a wall.
  claim @ball.is_outside_walls(@lawn.value) and @medium.has_walls_of(@lawn.value)

  // Nothing carries over from one putt to the next.
  claim if @phase is :aiming {
    identical(@ball, Wave.new(@shot.packet(@hole.tee), @lawn.value))
      and identical(@history, History.new())
      and @measured is none
      and identical(@trail, Trail {})
  }

  // Until it's measured, the wave depends only on the hole, the settings and the moment.
  claim identical(@start.value, Wave.new(@shot.packet(@hole.tee), @lawn.value))
  claim if @measured is none {
    identical(@ball, moments_later(@start.value, @medium.value, @history.moment))
  }

  claim if @phase is :sunk { @measured is not none }

  // The trail is the moments just before this one.
  claim every at, earlier in @trail.snapshots {
    earlier.history.moment == @history.moment - @trail.snapshots.size + at
      and earlier.ball.is_outside_walls(@lawn.value)
      and if @measured is none {
        identical(earlier.ball, moments_later(@start.value, @medium.value, earlier.history.moment))
      }
  }

  // Each of them leads to the next with no measurement between, so a measurement is never undone.
  claim every at in 1..@trail.snapshots.size {
    @trail.snapshots[at - 1].leads_to(
      @trail.snapshots[at].ball,
      @trail.snapshots[at].history,
      @medium.value,
      @lawn.value,
    )
  }

  claim if @trail.snapshots.last() is some(earlier) {
    earlier.leads_to(@ball, @history, @medium.value, @lawn.value)
  }

  // It has every moment that the putt can go back to, even if a tick is undone.
  claim if @is_under_way() {
    @history.moment - @trail.snapshots.size <= @history.earliest()
  }
  claim if @trail.can_undo_tick {
    @phase is :rolling
      and @trail.snapshots.last() is some(earlier)
      and @history.moment - @trail.snapshots.size <= earlier.history.earliest()
  }

  // It holds the 100 moments that are in reach, and one more in case a tick is undone. The sum is
  // written out, so that `history.reach` can't move it.
  claim @trail.snapshots.size <= 101

  claim if @trail.stopped_by is not none { @is_under_way() }

  // Only a measurement costs a stroke or finishes the hole, and nothing changes a finished one.
  claim every method except [measure] {
    @strokes == old @strokes and (@phase is :sunk) == (old @phase is :sunk)
  }

  claim every method {
    if old @phase is :sunk { identical(self, old self) }
  }

  // A paused wave stays as it is until it's stepped, measured or given up.
  claim every method except [step, step_back, measure] {
    if old @phase is :paused and @phase is not :aiming { identical(@ball, old @ball) }
  }

// `strokes` is how many have already been spent on this hole.
pub fn Play.new(
  take hole: Hole,
  strokes: Int = 0,
  shot: Shot = Shot {},
  closed_slit: Int? = none,
) -> Play {
  claim result.strokes == strokes and result.phase is :aiming

  lawn = hole.green(closed_slit)
  ball = Wave.new(shot.packet(hole.tee), lawn)
  Play {
    hole,
    medium: Frozen.of(Medium.new(lawn)),
    closed_slit,
    shot,
    start: Frozen.of(copy ball),
    ball,
    lawn: Frozen.of(lawn),
    strokes,
    history: History.new(),
  }
}

// The odds on the meter. They aren't stored, so they can't fall behind the wave.
pub fn Play.chance(self) -> Odds {
  claim (F64(result) - @ball.probability_in_cup(@lawn.value) * 10_000.0).abs() <= 0.500001

  chance_in_cup(@ball, @lawn.value)
}

fn chance_in_cup(ball: Wave, lawn: Green) -> Odds { odds.nearest(ball.probability_in_cup(lawn)) }

pub fn Play.is_under_way(self) -> Bool { @phase is :rolling | :paused }

pub fn Play.adjust(edit self, adjustment: Adjustment) {
  claim if old @phase is not :aiming { identical(self, old self) }

  if @phase is not :aiming { return }
  @shot.adjust(adjustment)
  @ball = Wave.new(@shot.packet(@hole.tee), @lawn.value)
  @start = Frozen.of(copy @ball)
}

// Gives up this putt, and keeps its settings.
pub fn Play.return_to_tee(edit self) {
  claim @has_settings_of(old self)

  if @phase is :sunk { return }
  @ball = Wave.new(@shot.packet(@hole.tee), @lawn.value)
  @phase = :aiming
  @history = History.new()
  @measured = none
  @trail = Trail {}
}

pub fn Play.can_switch_slit(self) -> Bool { @phase is not :sunk and not @hole.slits.is_empty() }

// Closes the next slit in place of the last, and after that opens them all. This starts the putt
// again, since a wall can't be put where some of the wave is.
pub fn Play.switch_slit(edit self) {
  if not @can_switch_slit() { return }
  next = if @closed_slit is some(index) { index + 1 } else { 0 }
  closed_slit: Int? = if next < @hole.slits.size { next } else { none }
  self = Play.new(@hole, @strokes, @shot, closed_slit)
}

// Putts, or lets a paused wave go on.
pub fn Play.roll(edit self) {
  claim if old @phase is not :sunk { identical(self, Play { ..old self, phase: :rolling }) }

  if @phase is :aiming | :paused { @phase = :rolling }
}

pub fn Play.pause(edit self) {
  claim if (old self).is_under_way() {
    identical(self, Play {
      ..old self,
      phase: :paused,
      trail: Trail { ..old @trail, can_undo_tick: false },
    })
  }

  if @phase is not :rolling { return }
  @phase = :paused
  @trail.can_undo_tick = false
}

// Lets a moment pass on the clock.
pub fn Play.tick(edit self) {
  claim @has_settings_of(old self)
  claim if old @phase is not :rolling { identical(self, old self) }
  claim if old @phase is :rolling {
    @phase is :rolling
      and identical(@ball, a_moment_later(old @ball, @medium.value))
      and @history.moment == old @history.moment + 1
      and @history.peak_to_furthest.is_after(
        old @history.peak_to_furthest,
        @chance(),
        @history.moment,
      )
      and @trail.can_undo_tick
      and @trail.snapshots.last() is some(earlier)
      and identical(earlier.value, Snapshot {
        ball: old @ball,
        history: old @history,
        stopped_by: old @trail.stopped_by,
      })
  }

  if @phase is not :rolling { return }

  // The trail holds one moment more than can be reached, in case this tick is undone.
  if @trail.snapshots.size > history.reach { _ = @trail.snapshots.remove(0) }
  @trail.snapshots.push(Frozen.of(Snapshot {
    ball: copy @ball,
    history: copy @history,
    stopped_by: @trail.stopped_by.take(),
  }))

  @trail.can_undo_tick = true
  @ball.advance(@medium.value)
  @history.add_moment(chance_in_cup(@ball, @lawn.value))
}

// Takes back a tick, if nothing has happened since.
pub fn Play.undo_tick(edit self) {
  claim identical(self, Play {
    ..old self,
    ball: @ball,
    history: @history,
    trail: Trail { ..@trail, can_undo_tick: false },
  })

  claim if old @trail.can_undo_tick and (old @trail.snapshots).last() is some(earlier) {
    identical(@ball, earlier.ball) and identical(@history, earlier.history)
  } else {
    identical(self, old self)
  }

  if not @trail.can_undo_tick { return }
  @trail.can_undo_tick = false
  earlier = @trail.snapshots.pop() else panic("a tick leaves a snapshot")
  @ball = earlier.ball
  @history = earlier.history
  @trail.stopped_by = earlier.stopped_by
}

// Moves the wave on by one moment, and holds it there.
pub fn Play.step(edit self) {
  claim if not (old self).is_under_way() { identical(self, old self) }
  claim if (old self).is_under_way() {
    @phase is :paused
      and identical(@ball, a_moment_later(old @ball, @medium.value))
      and @history.follows(old @history, @chance())
      and @history.peak_to_furthest.is_after(
        old @history.peak_to_furthest,
        @chance(),
        @history.moment,
      )
      and @history.furthest == max(old @history.furthest, @history.moment)
  }

  claim @has_settings_of(old self)

  if not @is_under_way() { return }
  @roll()
  @tick()
  @pause()
}

// Takes the wave back by one moment if it can go back, and holds it there.
pub fn Play.step_back(edit self) {
  claim if not (old self).is_under_way() { identical(self, old self) }
  claim if (old self).is_under_way() and old @history.moment > (old @history).earliest() {
    @phase is :paused
      and @trail.stopped_by is none
      and (old @history).follows(@history, (old self).chance())
      and identical(old @ball, a_moment_later(@ball, @medium.value))
  }

  claim if (old self).is_under_way() and old @history.moment <= (old @history).earliest() {
    @phase is :paused
      and @trail.stopped_by is not none
      and identical(@ball, old @ball)
      and identical(@history, old @history)
  }

  // The peak, the limits and the settings stay as they were.
  claim @history.peak_to_furthest == old @history.peak_to_furthest
  claim @history.furthest == old @history.furthest and @history.missed_at == old @history.missed_at
  claim @has_settings_of(old self)

  if not @is_under_way() { return }
  @pause()
  @trail.stopped_by = @history.limit()
  if @trail.stopped_by is not none { return }
  earlier = @trail.snapshots.pop() else panic("the trail goes back to the limit")
  @ball = earlier.ball
  @history.go_back(earlier.history)
}

// Spends a stroke to ask whether the ball is in the cup.
pub fn Play.measure(edit self) {
  claim if old @phase is :aiming | :sunk {
    identical(self, old self) and Random.below.calls.size == 0
  }

  claim if old @phase is :rolling | :paused {
    @strokes == old @strokes + 1 and Random.below.calls.size == 1
  }

  // One of 10,000 tickets is drawn, and the meter says how many of them sink the ball.
  claim every Random.below(tickets) returned ticket {
    tickets == 10_000
      and @phase == if ticket < (old self).chance() { :sunk } else { old @phase }
      and @measured == Measurement { chance: (old self).chance(), is_hit: @phase is :sunk }
  }

  // A miss leaves nothing in the cup.
  claim if @is_under_way() {
    every cell in 0..green.cell_count {
      if @lawn.is_in_cup[cell] { @ball.amplitudes[cell] == wave.Complex { re: 0.0, im: 0.0 } }
    }
  }

  // The rest keeps its shape after a miss, as the part in the cup does after a hit.
  claim if (old self).is_under_way() {
    @ball.keeps_shape_of(old @ball, @lawn.value, is_inside: @phase is :sunk)
  }

  // A miss leaves no peak from a moment that it has done away with, and none that the graph tops.
  claim if @is_under_way() { @history.peak_to_furthest.moment <= @history.moment }
  claim if @is_under_way() {
    every reading in @history.readings { reading.chance <= @history.peak_to_furthest.chance }
  }

  // A miss's peak is the best reading up to this moment, and a hit leaves the peak alone.
  claim if @is_under_way() {
    @history.peak_to_furthest == old @history.peak_to_now
  } else {
    identical(@history, old @history)
  }

  // The green, the settings and the moment stay as they were.
  claim @history.moment == old @history.moment
  claim identical(self, Play {
    ..old self,
    ball: @ball,
    phase: @phase,
    strokes: @strokes,
    history: @history,
    measured: @measured,
    trail: Trail { snapshots: @trail.snapshots, can_undo_tick: false, stopped_by: none },
  })

  if not @is_under_way() { return }
  chance = @chance()
  is_hit = odds.draw(chance)
  @strokes += 1
  @trail = Trail {}
  @measured = Measurement { chance, is_hit }
  @ball.collapse(@lawn.value, was_in_cup: is_hit)
  if is_hit { @phase = :sunk } else { @history.add_miss() }
}

// The rest of this file is only for claims.

pub spec fn Play.has_settings_of(self, other: Play) -> Bool {
  identical(@hole, other.hole) and @shot == other.shot and @closed_slit == other.closed_slit
}

// Whether one tick after this snapshot, the putt has this wave and this history's readings.
spec fn Snapshot.leads_to(self, ball: Wave, later: History, medium: Medium, lawn: Green) -> Bool {
  identical(ball, a_moment_later(@ball, medium))
    and later.follows(@history, chance_in_cup(ball, lawn))
}

// `Wave.advance`, in a form that a claim can call.
fn a_moment_later(take ball: Wave, medium: Medium) -> Wave {
  ball.advance(medium)
  ball
}

spec fn moments_later(start: Wave, medium: Medium, moments: Int) -> Wave {
  if moments <= 0 { return start }
  a_moment_later(moments_later(start, medium, moments - 1), medium)
}

// Stepping back and then forward by as many moments leaves the wave, the peak and all the meter's
// readings as they were. This is here for its claim. It's no `proof fn`, since a step can panic.
pub fn back_and_forward(edit play: Play, moments: Int) {
  proved require play.is_under_way(), 0 <= moments <= play.history.moment - play.history.earliest()

  claim identical(play.ball, old play.ball) and identical(play.history, old play.history)
  claim play.is_under_way() and play.has_settings_of(old play)

  if moments == 0 { return }
  play.step_back()
  back_and_forward(edit play, moments - 1)
  play.step()
}
