// Returns the color that a terminal with 256 of them is sent, which mustn't be one of its grays.
fn sent_in_256_colors(pixel: Pixel) -> Rgb {
  sent = tui.format_runs([stacked(pixel, pixel, :ansi256)], :ansi256)
  (_, some(rest)) = sent.cut_text("38;5;") else panic("it has no numbered color")
  number = rest.cut(';').0.to_int() else panic("that's no number")
  expect 16 <= number < 232

  levels = [0, 95, 135, 175, 215, 255]
  rgb(levels[(number - 16) / 36], levels[(number - 16) / 6 % 6], levels[(number - 16) % 6])
}

test "in 256 colors the grass is green, and its rings are a lighter green" {
  for glow in 0..=2 {
    expect sent_in_256_colors(Pixel { surface: :grass, glow }) == rgb(0, 95, 0)
    expect sent_in_256_colors(Pixel { surface: :contour, glow }) == rgb(0, 135, 0)
  }
}

test "in 256 colors even a faint wave shows on the grass, and never darkens or grays it" {
  surface = each(Surface.grass, :contour)
  unlit = sent_in_256_colors(Pixel { surface, glow: 0 })
  for glow in 3..=brightest {
    shown = sent_in_256_colors(Pixel { surface, glow })
    expect shown != unlit and shown.green >= unlit.green
  }
}
