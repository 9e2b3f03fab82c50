// A round of the course: which hole is being played, and the score on each.
import ./course
import ./lab { Lab }
import ./play { Play }
import ./shot { Shot }

pub type HoleIndex = Int where 0 <= it < course.holes.size

pub data Score {
  // Strokes spent on an attempt that hasn't ended in a hit. Leaving the hole doesn't erase them.
  spent: Int = 0,
  // The fewest strokes that the hole has been finished in.
  best: Int? = none,
}

// Whether this is `earlier` with one more stroke, which either missed or finished the hole.
pub spec fn Score.is_a_stroke_after(self, earlier: Score) -> Bool {
  strokes = earlier.spent + 1
  (@spent == strokes and @best == earlier.best)
    or (@spent == 0 and @best is some(best) and best == min(strokes, earlier.best else strokes))
}

type Card = List<Score> where it.size == course.holes.size

// The current hole's entry in `card` is as it was on arrival. `score` brings it up to date.
pub type Game { pub readonly index: HoleIndex, pub play: Play, pub lab: Lab, card: Card }

pub fn Game.new() -> Game {
  Game {
    index: 0,
    play: Play.new(course.holes[0]),
    lab: Lab.new(course.holes[0]),
    card: List.filled(course.holes.size, Score {}),
  }
}

pub fn Game.score(self, index: HoleIndex) -> Score {
  recorded = @card[index]
  if index != @index { return recorded }
  if @play.phase is not :sunk { return Score { ..recorded, spent: @play.strokes } }
  Score { spent: 0, best: min(@play.strokes, recorded.best else @play.strokes) }
}

pub spec fn Game.has_scores_of(self, other: Game) -> Bool {
  every hole in 0..course.holes.size { @score(hole) == other.score(hole) }
}

pub fn Game.go_to(edit self, index: HoleIndex) {
  // Walking around the course changes no score.
  claim @has_scores_of(old self)

  // Nobody sheds strokes by leaving a hole and coming back.
  claim if old @play.phase is not :sunk { @card[old @index].spent == old @play.strokes }
  claim every hole in 0..course.holes.size {
    if hole != old @index { @card[hole] == (old @card)[hole] }
  }

  claim @index == index and @play.strokes == @card[index].spent

  // Every hole starts on its own tee, with the usual settings and its slits open.
  claim identical(@play.hole, course.holes[index]) and @play.phase is :aiming
  claim @play.shot == Shot {} and @play.closed_slit is none
  claim @lab.kept is none

  @card[@index] = @score(@index)
  @index = index
  @play = Play.new(course.holes[index], @card[index].spent)
  @lab = Lab.new(course.holes[index])
}

// Looks onward from the current hole, and then from the start.
pub fn Game.next_unfinished(self) -> HoleIndex? {
  for ahead in 1..=course.holes.size {
    index = (@index + ahead) % course.holes.size
    if @score(index).best is none { return index }
  }

  none
}
