// The top row, which gives the hole, the strokes and the settings.
import extra/tui { Run, Style }
import ./labels
import ./play { Play }

pub fn show(play: Play, index: Int) {
  labels.show_runs(columns => {
    var left: List<Run> = [
      Run { text: "{index + 1}. {play.hole.name}", style: Style { bold: true } },
      Run { text: "  Par {play.hole.par}  Strokes {play.strokes}  " },
    ]

    if play.phase is :paused {
      left.append([Run { text: " Paused ", style: Style { reverse: true } }, Run { text: "  " }])
    }

    settings = "Aim {play.shot.aim}°  Strength {play.shot.strength}  Spread {play.shot.spread}"
    gap = " ".repeat(max(columns - labels.width(left) - settings.char_count(), 0))
    left + [Run { text: gap + settings, style: Style { dim: play.phase is not :aiming } }]
  })
}
