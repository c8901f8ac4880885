// Gives each singer a color of their own.
import random

pub data Color { red: u8, green: u8, blue: u8 }

pub fn Color.hex(self) -> Text { "#{Int(@red).hex(2)}{Int(@green).hex(2)}{Int(@blue).hex(2)}" }

pub proof fn different_colors_are_spelled_differently(a: Color, b: Color) {
  require a != b
  claim a.hex() != b.hex()
}

// The humpback's ice white, and then the gases that are easiest to tell apart.
const favorites = [
  0xdfe9ff, 0x19e3ff, 0xff3d9a, 0xffd91f, 0x3dff62, 0xb45cff, 0xff7a1a, 0x3d6dff, 0xff2b2b,
]

const candidates = 12
const neighbors = 32

// There are more than a million of these, and a WAV has room for far fewer islands.
fn any_neon(edit rng: random.Rng) -> Color {
  var channels = [rng.between(216, 255), rng.between(0, 255), rng.between(0, 130)]
  rng.shuffle(edit channels)
  Color { red: u8(channels[0]), green: u8(channels[1]), blue: u8(channels[2]) }
}

fn distance(a: Color, b: Color) -> Int {
  (Int(a.red) - b.red).abs() + (Int(a.green) - b.green).abs() + (Int(a.blue) - b.blue).abs()
}

// Suggests a color that stands out from the latest ones.
fn suggest(chosen: [Color], edit rng: random.Rng) -> Color {
  if favorites.get(chosen.size) is some(rgb) {
    return Color { red: u8(rgb >> 16), green: u8.wrap(rgb >> 8), blue: u8.wrap(rgb) }
  }

  var best = any_neon(edit rng), widest_gap = 0
  for _ in 0..candidates {
    color = any_neon(edit rng)
    gap = chosen.last_items(neighbors).map(other => distance(color, other)).min() else 0
    if gap > widest_gap {
      best = color
      widest_gap = gap
    }
  }

  best
}

// Adding islands to the end of a chain never changes the colors of those before.
pub fn colors(count: Size) -> List<Color> {
  claim result.size == count
  claim every a in 0..result.size {
    every b in 0..a { result[a] != result[b] }
  }

  var chosen = List<Color>(), used = Set<Color>(), rng = random.new(52)
  while chosen.size < count {
    invariant every taken in chosen { used.has(taken) }

    color = suggest(chosen, edit rng)
    if not used.has(color) {
      used.add(color)
      chosen.push(color)
    }
  }

  chosen
}
