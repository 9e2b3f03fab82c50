// The rules and all the keys.
import extra/term_ui as ui
import extra/tui { Style }

const rules = "The ball is a wave, and the brighter it is, the likelier the ball is to be found "
  + "there. Putt it toward the red ring, watch the meter, and measure. Putts are free, but each "
  + "measurement costs a stroke. A hit finishes the hole. A miss empties the cup, and the rest of "
  + "the wave rolls on."

const legend = "Walls are solid, purple barriers leak, and rings mark a dip."

const keys = [
  ("← →", "turn the aim counterclockwise or clockwise"),
  ("↑ ↓", "putt harder or softer"),
  ("- +", "start the ball tighter or wider"),
  ("Space", "putt, pause or resume"),
  (", .", "go back one moment, or advance one"),
  ("m", "measure, at the odds on the meter"),
  ("r", "go back to the tee"),
  ("s", "close one slit, then the other, then neither"),
  ("l", "open or close the lab, which reads out numbers for a putt"),
  ("k x", "keep this putt to compare with the next, or forget it"),
  ("[ ]", "move the lab's dashed line. Beyond is what's to its right"),
  ("1-9", "go to a hole"),
  ("c", "show the scorecard"),
  ("q", "quit"),
]

pub fn show() {
  ui.text(rules)
  ui.text(legend)
  ui.separator()
  for (key, action) in keys {
    ui.row(() => {
      ui.label(key, style: Style { color: :cyan, bold: true }, width: :fixed(7))
      ui.label(action)
    })
  }
}
