// The colors and characters of the picture.
import colors { ColorSupport }
import extra/tui { Run, Style }

// What a pixel shows besides the wave. A pixel that covers several cells shows the latest of their
// cases here, so that a thin barrier or the cup's rim doesn't vanish in a small window.
pub type Surface = grass | ring | cup | rim | aim | barrier | wall

pub fn more_prominent(a: Surface, b: Surface) -> Surface {
  if Int(a) > Int(b) { a } else { b }
}

// How bright the wave is. Whole steps keep faint changes from being sent to the terminal.
pub const brightest = 48

pub type Glow = Int where 0 <= it <= brightest

pub data Pixel { surface: Surface, glow: Glow }

data Rgb { red: Int, green: Int, blue: Int }

fn rgb(red: Int, green: Int, blue: Int) -> Rgb { Rgb { red, green, blue } }

// Goes `part` of `whole` of the way to `other`.
fn Rgb.toward(self, other: Rgb, part: Int, whole: Int) -> Rgb {
  rgb(
    @red + (other.red - @red) * part / whole,
    @green + (other.green - @green) * part / whole,
    @blue + (other.blue - @blue) * part / whole,
  )
}

table surface_color(surface: Surface) -> Rgb {
  :grass   => rgb(8, 36, 26)
  :ring    => rgb(24, 58, 30)
  :cup     => rgb(0, 0, 0)
  :rim     => rgb(255, 85, 85)
  :barrier => rgb(175, 95, 215)
  :wall    => rgb(138, 128, 118)
  :aim     => rgb(255, 60, 200)
}

// The wave's colors, from faint to bright. The surface's own color comes before them.
const ramp = [
  rgb(10, 76, 100),
  rgb(10, 125, 160),
  rgb(30, 185, 170),
  rgb(140, 225, 110),
  rgb(250, 235, 90),
  rgb(255, 255, 240),
]

fn lit(surface: Rgb, glow: Glow) -> Rgb {
  span = brightest / ramp.size
  if glow <= span { return surface.toward(ramp[0], glow, span) }
  stop = (glow - 1) / span
  ramp[stop - 1].toward(ramp[stop], glow - stop * span, span)
}

fn Pixel.in_true_color(self) -> Rgb {
  unlit = surface_color(@surface)
  match @surface {
    :grass | :ring | :cup => lit(unlit, @glow)
    // These have to stay recognizable under the wave.
    :rim | :barrier => unlit.toward(rgb(255, 255, 255), @glow, 3 * brightest)
    :wall | :aim => unlit
  }
}

// The 256 colors have no green as dark as the grass, so the nearest would be a gray. The grass and
// its rings get at least the green of their two darkest greens, which the wave then adds to. A
// ring's would show through the wave and look like a fringe, so a wave that's bright enough to tint
// plain grass has only grass under it.
fn Pixel.in_256_colors(self) -> Rgb {
  faintest_tint = 3
  (ground, least_green): (Surface, Int) = match @surface {
    :ring if @glow < faintest_tint => (:ring, 135)
    :ring | :grass => (:grass, 95)
    :cup | :rim | :aim | :barrier | :wall => return @in_true_color()
  }

  shown = lit(surface_color(ground), @glow)
  Rgb { ..shown, green: max(shown.green, least_green) }
}

fn Pixel.color(self, support: ColorSupport) -> tui.Color {
  shown = if support is :ansi256 { @in_256_colors() } else { @in_true_color() }
  :rgb(u8(shown.red), u8(shown.green), u8(shown.blue))
}

const shades = [" ", ".", ":", "-", "=", "+", "*", "#", "%", "@"]

// For a terminal with too few colors to shade the wave.
fn Pixel.character(self) -> Run {
  shade = @glow * shades.size / (brightest + 1)
  (text, color): (Str, tui.Color) = match @surface {
    :wall => ("█", :usual)
    :barrier => ("▒", :magenta)
    :rim => ("O", :red)
    :aim => ("•", :magenta)
    :ring if shade == 0 => ("`", :green)
    :grass | :ring | :cup => (shades[shade], if shade < shades.size / 2 { :cyan } else { :yellow })
  }

  Run { text, style: Style { color } }
}

// Whether a character's two pixels can be told apart.
pub table splits_characters(support: ColorSupport) -> Bool {
  :true_color or :ansi256        => true
  :ansi16 or :no_color or :plain => false
}

// Returns the character that shows two pixels, one above the other.
pub fn stacked(upper: Pixel, lower: Pixel, support: ColorSupport) -> Run {
  if splits_characters(support) {
    style = Style { color: upper.color(support), background: lower.color(support) }
    return Run { text: "▀", style }
  }

  surface = more_prominent(upper.surface, lower.surface)
  Pixel { surface, glow: (upper.glow + lower.glow) / 2 }.character()
}

// Returns a dash of the lab's line, over two pixels, or none if it would hide more than the wave.
pub fn dashed(upper: Pixel, lower: Pixel, support: ColorSupport) -> Run? {
  if more_prominent(upper.surface, lower.surface) is not :grass | :ring | :cup { return none }
  if not splits_characters(support) { return Run { text: "╎", style: Style { bold: true } } }
  ink: tui.Color = if upper.glow > brightest / 2 { :rgb(0, 0, 0) } else { :rgb(255, 255, 255) }
  Run { text: "╎", style: Style { color: ink, background: upper.color(support) } }
}
