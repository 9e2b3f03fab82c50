// The chance that a measurement finds the ball in the cup. It's a whole number of hundredths of a
// percent, so the number on the meter is the very number that decides.

pub const certain = 10_000

pub type Odds = Int where 0 <= it <= certain

// Returns the odds that are nearest to a probability.
pub fn nearest(probability: F64) -> Odds {
  require 0.0 <= probability <= 1.00001

  claim (F64(result) - probability * 10_000.0).abs() <= 0.500001

  (probability * F64(certain)).round().to_int(0, certain) else panic("that's no probability")
}

pub fn percent(chance: Odds) -> Text { "{chance / 100}.{(chance % 100).zero_pad(2)}%" }

// Draws one of 10,000 equally likely tickets, of which `chance` are winners.
pub fn draw(chance: Odds) -> Bool {
  claim Random.below.calls.size == 1
  claim every Random.below(tickets) returned ticket {
    tickets == 10_000 and result == (ticket < chance)
  }

  claim if chance == 0 { not result }
  claim if chance == 10_000 { result }

  Random.below(certain) < chance
}
