import ./helpers { Window, color_of, halves, lightness, putt }

test "more probability always looks brighter" {
  surface = each(Surface.grass, :ring, :cup)
  shown = List.filled_by(brightest + 1, glow => lightness(color_of(Pixel { surface, glow })))
  for glow in 1..=brightest { expect shown[glow - 1] < shown[glow] }
}

test "the wave shows on everything that it can be on" {
  surface = each(Surface.grass, :ring, :cup, :rim, :barrier)
  support = each(ColorSupport.true_color, :ansi256)
  shown = [0, brightest / 2, brightest].map(glow => Pixel { surface, glow }.color(support))
  expect shown[0] != shown[1] and shown[1] != shown[2]
}

test "without colors, it shades the slopes and the cup as it does the grass" {
  surface = each(Surface.ring, :cup)
  for glow in 5..=brightest {
    expect Pixel { surface, glow }.character() == Pixel { surface: :grass, glow }.character()
  }
}

test "no two surfaces have the same color, and 256 colors are enough to use them" {
  (upper, lower) = (each(Surface.all), each(Surface.all))
  support = each(ColorSupport.true_color, :ansi256)
  run = stacked(Pixel { surface: upper, glow: 0 }, Pixel { surface: lower, glow: 0 }, support)
  expect run.text == "▀" and (run.style.color == run.style.background) == (upper == lower)
}

const digits = ascii_set("0123456789")

fn sent_in_256_colors(pixel: Pixel) -> tui.Color { as_sent(color_of(pixel, :ansi256)) }

// Returns the color that a terminal with 256 of them is sent, which mustn't be one of its grays.
fn as_sent(color: tui.Color) -> tui.Color {
  sent = tui.format_runs([Run { text: "▀", style: Style { color } }], :ansi256)
  (_, some(rest)) = sent.cut_text("38;5;") else panic("it has no numbered color")
  number = rest[..rest.skip(0, digits)].to_int() else panic("that's no number")
  expect 16 <= number < 232

  levels: [u8; 6] = [0, 95, 135, 175, 215, 255]
  :rgb(levels[(number - 16) / 36], levels[(number - 16) / 6 % 6], levels[(number - 16) % 6])
}

test "in 256 colors the grass is green, and its rings are a lighter green" {
  for glow in 0..=2 {
    expect sent_in_256_colors(Pixel { surface: :grass, glow }) == :rgb(0, 95, 0)
    expect sent_in_256_colors(Pixel { surface: :ring, glow }) == :rgb(0, 135, 0)
  }
}

fn green_in(color: tui.Color) -> Int {
  :rgb(_, green, _) = color else panic("it isn't a true color")
  green
}

test "in 256 colors even a faint wave shows on the grass, and never darkens or grays it" {
  surface = each(Surface.grass, :ring)
  unlit = sent_in_256_colors(Pixel { surface, glow: 0 })
  plain = sent_in_256_colors(Pixel { surface: :grass, glow: 0 })
  for glow in 3..=brightest {
    shown = sent_in_256_colors(Pixel { surface, glow })
    expect shown != unlit and green_in(shown) >= green_in(plain)
  }
}

test "in 256 colors, the wave on hole 8 is one hump, with no stripes along the rings" {
  var window = Window.after("8{putt(90)}", :ansi256)
  for row in halves(window.look())[20..22] {
    lightnesses = row[28..40].map(half => lightness(as_sent(half.color)))
    expect lightnesses == lightnesses.sorted() and lightnesses[0] < lightnesses[11]
  }
}

test "in 256 colors, the rings show away from the ball on the tee of holes 8 and 9" {
  var window = Window.after(each("8", "9"), :ansi256)
  var greens = halves(window.look())[26][34..78].map(half => as_sent(half.color))
  greens.dedup()
  expect greens.size >= 4
    and greens.all(color => color == :rgb(0, 95, 0) or color == :rgb(0, 135, 0))
}

test "in 256 colors, the rings are hidden just where the wave is bright enough to tint grass" {
  for glow in 0..=brightest {
    [grass, ring] = [Surface.grass, :ring].map(surface => {
      sent_in_256_colors(Pixel { surface, glow })
    }) else panic("two surfaces")

    expect ring == if grass == :rgb(0, 95, 0) { :rgb(0, 135, 0) } else { grass }
  }
}
