// Bars of block characters, for the meter and the lab's charts. A bar's length is in eighths of a
// character.

const left_blocks = ["", "▏", "▎", "▍", "▌", "▋", "▊", "▉"]
const lower_blocks = [" ", "▁", "▂", "▃", "▄", "▅", "▆", "▇", "█"]

pub fn horizontal(length: Int) -> Text { "█".repeat(length / 8) + left_blocks[length % 8] }

// Returns the character of an upright bar that's `level` rows above its lowest.
pub fn upright_at(length: Int, level: Int) -> Str { lower_blocks[(length - 8 * level).clamp(0, 8)] }
