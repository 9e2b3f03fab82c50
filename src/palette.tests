import ./helpers { Window, putt }

const digits = ascii_set("0123456789")

fn sent_in_256_colors(pixel: Pixel) -> Rgb { as_sent(stacked(pixel, pixel, :ansi256).style.color) }

// Returns the color that a terminal with 256 of them is sent, which mustn't be one of its grays.
fn as_sent(color: tui.Color) -> Rgb {
  sent = tui.format_runs([Run { text: "▀", style: Style { color } }], :ansi256)
  (_, some(rest)) = sent.cut_text("38;5;") else panic("it has no numbered color")
  number = rest[..rest.skip(0, digits)].to_int() else panic("that's no number")
  expect 16 <= number < 232

  levels = [0, 95, 135, 175, 215, 255]
  rgb(levels[(number - 16) / 36], levels[(number - 16) / 6 % 6], levels[(number - 16) % 6])
}

test "in 256 colors the grass is green, and its rings are a lighter green" {
  for glow in 0..=2 {
    expect sent_in_256_colors(Pixel { surface: :grass, glow }) == rgb(0, 95, 0)
    expect sent_in_256_colors(Pixel { surface: :contour, glow }) == rgb(0, 135, 0)
  }
}

test "in 256 colors even a faint wave shows on the grass, and never darkens or grays it" {
  surface = each(Surface.grass, :contour)
  unlit = sent_in_256_colors(Pixel { surface, glow: 0 })
  plain = sent_in_256_colors(Pixel { surface: :grass, glow: 0 })
  for glow in 3..=brightest {
    shown = sent_in_256_colors(Pixel { surface, glow })
    expect shown != unlit and shown.green >= plain.green
  }
}

fn Rgb.lightness(self) -> Int { 2 * @red + 7 * @green + @blue }

// Returns the color of each character's upper and lower half, in one row of the screen.
fn halves_in_row(edit window: Window, row: Int) -> List<(tui.Color, tui.Color)> {
  window.look().runs()[row].flat_map(run => {
    List.filled(run.text.char_count(), (run.style.color, run.style.background))
  })
}

test "in 256 colors, the wave on hole 8 is one hump, with no bands along the rings" {
  var window = Window.after("8{putt(90)}", :ansi256)
  slope = halves_in_row(edit window, 10)[28..40]
  for half in [slope.map(it => it.0), slope.map(it => it.1)] {
    lightnesses = half.map(color => as_sent(color).lightness())
    expect lightnesses == lightnesses.sorted() and lightnesses[0] < lightnesses[11]
  }
}

test "in 256 colors, the rings show away from the ball on the tee of holes 8 and 9" {
  var window = Window.after(each("8", "9"), :ansi256)
  var bands = halves_in_row(edit window, 13)[34..78].map(it => as_sent(it.0))
  bands.dedup()
  expect bands.size >= 4 and bands.all(color => color == rgb(0, 95, 0) or color == rgb(0, 135, 0))
}

test "in 256 colors, the rings are hidden just where the wave is bright enough to tint grass" {
  for glow in 0..=brightest {
    [grass, ring] = [Surface.grass, :contour].map(surface => {
      sent_in_256_colors(Pixel { surface, glow })
    }) else panic("two surfaces")

    expect ring == if grass == rgb(0, 95, 0) { rgb(0, 135, 0) } else { grass }
  }
}
