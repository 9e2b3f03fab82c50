// The colors of the picture.
import extra/tui

// What a pixel shows besides the wave. A pixel that covers several cells shows the latest of their
// cases here, so that a thin barrier or the cup's rim doesn't vanish in a small window.
pub type Surface = grass | contour | cup | rim | barrier | wall | aim

// How bright the wave is. Whole steps keep faint changes from being sent to the terminal.
pub const brightest = 48

pub type Glow = Int where 0 <= it <= brightest

pub data Pixel { surface: Surface, glow: Glow }

data Rgb { red: Int, green: Int, blue: Int }

fn rgb(red: Int, green: Int, blue: Int) -> Rgb { Rgb { red, green, blue } }

// Goes `part` of `whole` of the way to `other`.
fn Rgb.toward(self, other: Rgb, part: Int, whole: Int) -> Rgb {
  rgb(
    @red + (other.red - @red) * part / whole,
    @green + (other.green - @green) * part / whole,
    @blue + (other.blue - @blue) * part / whole,
  )
}

table surface_color(surface: Surface) -> Rgb {
  :grass   => rgb(8, 36, 26)
  :contour => rgb(24, 58, 30)
  :cup     => rgb(0, 0, 0)
  :rim     => rgb(255, 85, 85)
  :barrier => rgb(175, 95, 215)
  :wall    => rgb(138, 128, 118)
  :aim     => rgb(255, 60, 200)
}

// The wave's colors, from faint to bright. The surface's own color comes before them.
const ramp = [
  rgb(10, 76, 100),
  rgb(10, 125, 160),
  rgb(30, 185, 170),
  rgb(140, 225, 110),
  rgb(250, 235, 90),
  rgb(255, 255, 240),
]

fn lit(surface: Rgb, glow: Glow) -> Rgb {
  span = brightest / ramp.size
  if glow <= span { return surface.toward(ramp[0], glow, span) }
  stop = (glow - 1) / span
  ramp[stop - 1].toward(ramp[stop], glow - stop * span, span)
}

pub fn Pixel.color(self) -> tui.Color {
  unlit = surface_color(@surface)
  shown = match @surface {
    :grass | :contour | :cup => lit(unlit, @glow)
    // These have to stay recognizable under the wave.
    :rim | :barrier => unlit.toward(rgb(255, 255, 255), @glow, 3 * brightest)
    :wall | :aim => unlit
  }

  :rgb(u8(shown.red), u8(shown.green), u8(shown.blue))
}

test "more probability always looks brighter" {
  unlit = surface_color(each(Surface.grass, :contour, :cup))
  lightness = List.filled_by(brightest + 1, glow => {
    color = lit(unlit, glow)
    2 * color.red + 7 * color.green + color.blue
  })

  for glow in 1..=brightest { expect lightness[glow - 1] < lightness[glow] }
}
