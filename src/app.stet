// All the state that the program keeps from one event to the next.
import ./game { Game }

pub data App {
  game: Game,
  is_lab_open: Bool = false,
  sheet: Sheet? = none,
  // When the clock last ticked, if no key has come since.
  ticked_at: Duration? = none,
}

// A page that hides the game. Time stands still behind it.
pub type Sheet = help | scorecard

pub fn App.new() -> App { App { game: Game.new() } }
