// What the meter has read during one putt.
import ./odds { Odds }

// How many of the latest readings are kept, which is how many moments the lab's graph covers.
pub const graph_span = 200

// How many moments a putt can go back, from the furthest that it has reached.
pub const reach = 100

// What keeps a putt from going any further back.
pub type Limit = start | miss | out_of_reach

// What the meter read when a moment came, and how many measurements then missed.
pub data Reading { chance: Odds, misses: Int = 0 }

// The highest odds in some stretch of a putt, and the first moment at which the meter read them.
pub data Peak { chance: Odds = 0, moment: Int = 0 }

pub type History {
  // How many moments have passed since the tee.
  pub readonly moment: Int,
  // The highest that `moment` has been since the latest miss, and what it was at that miss.
  pub readonly furthest: Int = 0,
  pub readonly missed_at: Int? = none,
  // The peak that the student is shown. It survives a step back, so it may be later than `moment`.
  pub readonly peak_to_furthest: Peak = Peak {},
  // This one goes back with each step, and takes the other's place at a miss.
  pub readonly peak_to_now: Peak = Peak {},
  // One for each of the latest moments, ending with this one.
  pub readonly readings: List<Reading>,
}
  claim 0 <= @peak_to_furthest.moment <= @furthest
    and @readings.size == min(@moment + 1, graph_span)
  claim 0 <= (@missed_at else 0) <= @moment <= @furthest <= @moment + reach
  claim 0 <= @peak_to_now.moment <= @moment
  claim every reading in @readings { reading.chance <= @peak_to_now.chance }

// No wave starts in the cup.
pub fn History.new() -> History { History { moment: 0, readings: [Reading { chance: 0 }] } }

// The moment of the first of `readings`.
pub fn History.first_moment(self) -> Int { @moment + 1 - @readings.size }

pub fn History.add_moment(edit self, chance: Odds) {
  claim @moment == old @moment + 1
  claim @peak_to_furthest.is_after(old @peak_to_furthest, chance, @moment)
  claim @furthest == max(old @furthest, @moment) and @missed_at == old @missed_at
  claim @follows(old self, chance)

  @moment += 1
  @furthest = max(@furthest, @moment)
  latest = Peak { chance, moment: @moment }
  if chance > @peak_to_furthest.chance { @peak_to_furthest = latest }
  if chance > @peak_to_now.chance { @peak_to_now = latest }
  if @readings.size == graph_span { _ = @readings.remove(0) }
  @readings.push(Reading { chance })
}

// The wave takes another course from here, so this forgets any later moments.
pub fn History.add_miss(edit self) {
  claim identical(self, History {
    ..old self,
    furthest: @moment,
    missed_at: @moment,
    peak_to_furthest: @peak_to_now,
    readings: @readings,
  })

  @furthest = @moment
  @missed_at = @moment
  @peak_to_furthest = @peak_to_now
  @readings[@readings.size - 1].misses += 1
}

// The earliest moment that the putt can go back to. The 100 is written out, so that `reach` can't
// move it.
pub spec fn History.earliest(self) -> Int { max(@furthest - 100, @missed_at else 0) }

// Whether this is one moment after `earlier`, with no miss since, and the meter read `chance`. The
// putt may have been further in between.
pub spec fn History.follows(self, earlier: History, chance: Odds) -> Bool {
  @moment == earlier.moment + 1
    and @readings == earlier.readings.last_items(graph_span - 1) + [Reading { chance }]
    and @missed_at == earlier.missed_at
    and @furthest >= earlier.furthest
    and @peak_to_furthest.chance >= max(earlier.peak_to_furthest.chance, chance)
    and @peak_to_now.is_after(earlier.peak_to_now, chance, @moment)
}

// Whether `earlier` becomes this when the meter reads `chance` at `moment`. A tie leaves it alone.
pub spec fn Peak.is_after(self, earlier: Peak, chance: Odds, moment: Int) -> Bool {
  @chance == max(earlier.chance, chance)
    and @moment == if chance > earlier.chance { moment } else { earlier.moment }
}

// Returns none if the putt can go back from this moment.
pub fn History.limit(self) -> Limit? {
  claim (result is none) == (@moment > @earliest())

  if @missed_at == @moment { return :miss }
  if @moment == 0 { return :start }
  if @furthest - @moment == reach { return :out_of_reach }
  none
}

// Goes back one moment, to the readings that `earlier` had then.
pub fn History.go_back(edit self, earlier: History) {
  require @limit() is none, earlier.moment == @moment - 1

  @moment = earlier.moment
  @peak_to_now = earlier.peak_to_now
  @readings = earlier.readings
}

// Shares out the latest `graph_span` moments among a graph's columns, and returns each one's
// highest reading and all its misses. A young putt leaves the later columns empty.
pub fn History.in_columns(self, count: Int) -> List<Reading> {
  require 1 <= count <= graph_span

  var columns = List.filled(count, Reading { chance: 0 })
  for at, reading in @readings {
    edit column = columns[at * count / graph_span]
    column.chance = max(column.chance, reading.chance)
    column.misses += reading.misses
  }

  columns
}

test "the peak's moment is the earliest that read it" {
  var history = History.new()
  for chance in [0, 7, 9, 9, 3, 9] { history.add_moment(chance) }
  expect history.moment == 6 and history.peak_to_furthest == Peak { chance: 9, moment: 3 }
}

test "it remembers the latest 200 moments with their misses, and an older peak" {
  var history = History.new()
  for moment in 1..=250 {
    history.add_moment(1000 - moment)
    if moment is 50 | 51 { history.add_miss() }
  }

  expect history.first_moment() == 51 and history.readings.size == 200
  expect history.readings[..2] == [Reading { chance: 949, misses: 1 }, Reading { chance: 948 }]
  expect history.peak_to_furthest == Peak { chance: 999, moment: 1 }
}

test "a column shows the highest of its moments, and no spike or miss is lost at any width" {
  spike = each(1, 9, 10, 76, 199)
  var history = History.new()
  for moment in 1..200 {
    history.add_moment(if moment == spike { 500 } else { 7 })
    if moment == spike { history.add_miss() }
  }

  marked = Reading { chance: 500, misses: 1 }
  expect history.in_columns(20).find(marked) == spike / 10
  for count in 1..=200 {
    expect history.in_columns(count).count(it => it == marked) == 1
  }
}

test "going back keeps the peak, and brings back a reading that had left the graph" {
  var history = History.new()
  for moment in 1..250 { history.add_moment(moment) }
  earlier = copy history
  history.add_moment(900)
  latest = copy history

  history.go_back(earlier)
  expect history.first_moment() == 50 and history.readings[0].chance == 50
  expect history.moment == 249 and history.peak_to_furthest == Peak { chance: 900, moment: 250 }
  history.add_moment(900)
  expect history == latest
}

test "a miss leaves the first moment with the best reading so far, even one that's off the graph" {
  var history = History.new()
  for moment in 1..250 {
    history.add_moment(if moment is 3 | 5 | 249 { 9 } else { 7 })
  }

  earlier = copy history
  history.add_moment(900)
  history.go_back(earlier)
  history.add_miss()
  expect history.peak_to_furthest == Peak { chance: 9, moment: 3 } and history.furthest == 249
}

test "it goes back as far as the start, the latest miss or 100 moments, whichever is nearest" {
  (furthest, missed_at, earliest, limit) = each(
    (0, -1, 0, Limit.start),
    (100, -1, 0, :start),
    (101, -1, 1, :out_of_reach),
    (150, 49, 50, :out_of_reach),
    (150, 51, 51, :miss),
    (150, 150, 150, :miss),
  )

  var history = History.new(), past = List<History>()
  for moment in 1..=furthest {
    past.push(history)
    history.add_moment(7)
    if moment == missed_at { history.add_miss() }
  }

  while history.limit() is none { history.go_back(past[history.moment - 1]) }
  expect history.moment == earliest and history.limit() == limit
}
